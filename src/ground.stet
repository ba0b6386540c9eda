// What the claims about a sweep are measured against: what the scenes' files hold, and what the
// plain rules of cell.stet make of each cell. None of this is in the built program.
//
// Cells are numbered as they are in a .bil file.
import time { Date }
import ./block
import ./cell { Line, Mask, Reading }
import ./scenes { Scene }

// The bytes of one scene's two files.
pub spec data Picture { date: Date, red: List<u8>, infrared: List<u8> }

pub spec fn Picture.reading(self, cell_number: Int) -> Reading {
  block.reading_in(@red, @infrared, cell_number)
}

// Whether the buffers have the cells from `first_cell` on.
pub spec fn Picture.fills(self, first_cell: Int, red: [u8], infrared: [u8]) -> Bool {
  every i in 0..red.size / 2 {
    block.reading_in(red, infrared, i) == @reading(first_cell + i)
  }
}

// Whether each read of the scene so far has agreed with this picture. A proof can't know that a
// file stays as it is, so this is a condition of the claims.
pub spec fn Picture.was_read(self) -> Bool {
  every Scene.read(scene, first_cell, red, infrared) returned _ {
    scene.date != @date or @fills(first_cell, red, infrared)
  }
}

// `pictures` has the newest first.
pub spec data Ground { pictures: List<Picture>, mask: Mask, line: Line }

pub spec fn Ground.was_read(self) -> Bool {
  every picture in @pictures { picture.was_read() }
}

// The position of the first picture in which the cell is clear, or their number if there's none.
pub spec fn Ground.source(self, cell_number: Int) -> Int {
  opaque

  claim 0 <= result <= @pictures.size
  claim result == @pictures.size or @mask.is_clear(@pictures[result].reading(cell_number))
  claim every n in 0..result { not @mask.is_clear(@pictures[n].reading(cell_number)) }

  @pictures.find_where(picture => @mask.is_clear(picture.reading(cell_number))) else @pictures.size
}

// Whether this is the scene that follows the first `count` pictures, under the same mask.
pub spec fn Ground.is_next(self, count: Int, scene: Scene, mask: Mask) -> Bool {
  0 <= count < @pictures.size and @pictures[count].date == scene.date and @mask == mask
}
