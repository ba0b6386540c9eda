// How an area's name is matched and printed.
import json
import sim
import server/scenarios { read_file, run_command, write_file }
import ./surveys { plain, plains_report, refused, with_plains, write_areas }

test "a name that no area has is a wrong option" with scenarios {
  with_plains(4, [each("", "Nowhere,2027-01-01,")], () => {
    for name in ["Saltlick", "West", ""] {
      expect plains_report("--at '{name}'") == refused(2, "--at: no area is called {name}")
    }

    expect run_command("--help").stdout.contains("--at AREA")
  })
}

test "the herd's area is named as in the table, with nothing that's unsafe to print"
    with scenarios {
  with_plains(1, [], () => {
    write_areas([plain(0, name: `Ol\u001bé\u200e 2`)])
    printed = plains_report("--at 'OL\u{1b}É\u{200e} 2'").stdout
    expect printed.contains("\nA  Ol\u{fffd}é 2  ")
    expect printed.contains("\nThe herd can stay in Ol\u{fffd}é 2.\n")
  })
}

test "a direction mark in a name doesn't garble the suggestion" with scenarios {
  with_plains(2, [], () => {
    usual = plains_report()
    expect usual.stdout.contains("Suggested: East Ridge, for about 53 days.")
    write_areas([plain(0), plain(1, name: `East\u200f Ridge`)])
    expect plains_report() == usual
  })
}

const odd_chars = [
  '\u{200e}', '\u{200f}', '\u{61c}', '\u{202e}', '\u{2066}', '\u{2028}', '\n', '草',
]

type Name = List<Char?> where it.size <= 4

test "a name is as the table has it, throughout the report" (drawn: Name) with scenarios {
  name = "<{drawn.map(char => "{char else sim.one_of(odd_chars)}").join("")}>"
  with_plains(1, [], () => {
    written = read_file("survey/areas.geojson") else panic("the survey has one")
    write_file("survey/areas.geojson", written.replace(`"West Plain"`, json.quote(name)))

    // A command line can't hold every character.
    at = if name.has('\'') or name.has('\u{0}') { "" } else { "--at '{name}'" }
    for options in [at, "{at} --until 2027-01-16"] {
      lines = plains_report(options).stdout.lines().filter(line => line.has('<'))
      names = lines.map(line => line[(line.find('<') else 0)..=(line.find_last('>') else 0)])
      expect names.size == if at == "" { 2 } else { 3 }
      expect names.all(shown => shown == names[0])
    }
  })
}
