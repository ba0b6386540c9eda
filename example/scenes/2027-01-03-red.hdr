BYTEORDER I
LAYOUT BIL
NROWS 56
NCOLS 76
NBANDS 1
NBITS 16
ULXMAP 180050
ULYMAP 9789950
XDIM 100
YDIM 100
