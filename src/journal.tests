import system { FakeDisk }
import ./records { RolloutRecord }

with Fs, Disk, FileInfo, FileControl = FakeDisk.new()

fn credit(count: Size, model: Str = "P400") -> Records {
  var records = Records {}
  records.rollouts[model] = RolloutRecord { version: "2.0", credit: count }
  records
}

fn journal_of_three_saves() -> List<u8> {
  var journal = Journal.create(".", credit(1))
  journal.save(credit(2))
  journal.save(credit(3))
  io.read("journal")
}

test "a missing journal has no records, but an empty one is damaged" {
  expect load(".") == Records {}
  io.save("journal", "")
  expect load(".") fails Damaged { line_number: 1 }
}

test "records that haven't changed aren't written" {
  var journal = Journal.create(".", credit(1))
  before = io.read("journal")
  journal.save(credit(1))
  expect io.read("journal") == before
}

test "the journal stays small, and loses nothing when it's rewritten" {
  var journal = Journal.create(".", credit(7, "V200"))
  for count in 0..200 {
    journal.save(credit(count))
    loaded = load(".")
    expect loaded.rollouts["P400"].credit == count and loaded.rollouts["V200"].credit == 7
    expect io.read("journal").size < 4400
  }
}

test "a last line that was cut short is dropped" {
  sealed = journal_of_three_saves()
  seal_size = seal_for(0).size
  for lost in 0..=seal_size { expect parse(sealed[..sealed.size - lost]) == credit(3) }

  contents = sealed[..sealed.size - seal_size]
  for lost in 2..70 {
    expect parse(contents[..contents.size - lost]) == credit(2)
    expect parse(concat([contents[..contents.size - lost], "\0\0\n\0"])) == credit(2)
  }
}

test "a line from an older journal is ignored" {
  older = journal_of_three_saves()
  _ = Journal.create(".", credit(9))
  expect parse(concat([io.read("journal"), older.split('\n').get(1) else panic("a line"), "\n"]))
    == credit(9)
}

test "damage before the last line is refused" {
  contents = journal_of_three_saves()
  expect parse(contents.replace(`"credit":1`, `"credit":5`)) fails Damaged { line_number: 1 }
  expect parse(contents.replace(`"credit":2`, `"credit":5`)) fails Damaged { line_number: 2 }
}

test "a last line that's whole but can't be read is damage, and not a torn write" {
  first = json.encode(credit(1))
  contents = line_for(first, 0) + line_for(`{"rollouts":7}`, crc.crc32(0, first))
  expect parse(contents) fails Damaged { line_number: 2 }
}

test "whichever byte is damaged, the journal is refused or has all that was saved" {
  contents = journal_of_three_saves()
  for at, byte in contents {
    for replacement in [byte ^ 1, 0, '\n', ' '] {
      damaged = concat([contents[..at], [replacement], contents[at + 1..]])
      records = parse(damaged) catch _ { continue }
      expect records == credit(3)
    }
  }
}

test "a power cut during a save leaves a journal that loads, with all of the save or none" {
  // The name is long enough for a write to be torn.
  changes = credit(2, "x".repeat(1500))
  var outcomes = Set<(Bool, Int)>()
  for steps in 0..6 {
    for seed in 0..20 {
      var journal = Journal.create(".", credit(1)), is_saved = true
      Disk.power_loss_after = steps
      journal.save(changes) catch _ { is_saved = false }
      Disk.restart(seed)
      outcomes.add((is_saved, load(".").rollouts.size))
    }
  }

  expect outcomes == Set.of([(false, 1), (false, 2), (true, 2)])
}

test "a power cut during a rewrite leaves the old journal or the new, and stops no later start" {
  changes = credit(2, "x".repeat(min_rewrite_bytes))
  var outcomes = Set<(Bool, Int)>()
  for steps in 0..10 {
    for seed in 0..20 {
      var journal = Journal.create(".", credit(1)), is_saved = true
      expect io.list_names(".") == ["journal"]
      Disk.power_loss_after = steps
      journal.save(changes) catch _ { is_saved = false }
      Disk.restart(seed)
      outcomes.add((is_saved, load(".").rollouts.size))
    }
  }

  expect outcomes == Set.of([(false, 1), (false, 2), (true, 2)])
}

test "a journal with a field from a later release is refused, so that it isn't erased" {
  contents = line_for(`{"rollouts":{},"terminals":{},"recalled":["2.0"]}`, 0)
  expect parse(contents) fails Damaged { line_number: 1 }
}
