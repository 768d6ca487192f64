import random
import ./disguises { respelled }
import ./made_up { untimed }
import ./rows { Mistake }
import ./tidy_files { event_from, on_two_courses }

test "runners are put on their courses" {
  ann = Runner { name: "Lee, Ann", start: 36000, time: 2705, punches: untimed([31, 99, 32]) }
  bo = Runner { name: "Bo", start: 36000, time: none, punches: untimed([33]) }
  cy = Runner { name: "Cy", time: none, punches: [] }
  expect on_two_courses(
    "Bo,Short,10:00:00,,33\n\"Lee, Ann\",Long,10:00:00,10:45:05,31 99 32\nCy,Short,,,"
  )
    == [
      Course { name: "Long", time_limit: 3600, controls: [31, 32, 31], runners: [ann] },
      Course { name: "Short", time_limit: 1800, controls: [33], runners: [bo, cy] },
    ]
}

test "one runner may enter two courses" {
  expect on_two_courses("Ann,Long,,,\nAnn,Short,,,").all(course => course.runners.size == 1)
}

test "an invisible mark in a name doesn't let a card take two places" {
  run = "Long,10:00:00,10:30:00,31 32 31"
  expect on_two_courses("Ann Berg,{run}\nAnn Berg\u{200e},{run}") fails Mistake { line: 3, .. }
}

test "however a name is spelled, it can't be used twice, and it can't be empty" {
  var rng = random.new(each(0..300))
  name = each("Ann Berg", "Åsa af Ugglas", "דן לוי")
  (first, second) = (respelled(name, edit rng), respelled(name, edit rng))
  expect on_two_courses("{first},Long,,,\n{second},Long,,,") fails Mistake { line: 3, .. }
  expect event_from("{first},1:00:00,31\n{second},1:00:00,32") fails Mistake { line: 3, .. }

  blank = respelled("", edit rng)
  expect on_two_courses("{blank},Long,,,") fails Mistake { line: 2, .. }
  expect event_from("{blank},1:00:00,31") fails Mistake { line: 2, .. }
}

test "names that look different are different runners" {
  var rng = random.new(each(0..100))
  lines = ["Ann Berg", "AnnBerg", "Ann-Berg", "Ann Berg 2", "Änn Berg"].map(
    name => "{respelled(name, edit rng)},Long,,,"
  )
  expect on_two_courses(lines.join("\n"))[0].runners.size == 5
}

test "a mistake in the courses is reported with its line" {
  expect read_courses("") fails Mistake { line: 1, message: "there's no course column" }
  expect read_courses("course,controls") fails Mistake {
    line: 1,
    message: "there's no limit column",
  }

  expect event_from(",1:00:00,31") fails Mistake { line: 2, message: "the course has no name" }
  expect event_from("A,1:00:00,") fails Mistake { line: 2, message: "A has no controls" }
  expect event_from("A,60,31") fails Mistake { line: 2, message: `the limit "60" isn't H:MM:SS` }
  expect event_from("A,1:00:00,31\n\na,1:00:00,32") fails Mistake {
    line: 4,
    message: "there are two courses named a",
  }

  expect event_from("A,1:00:00,31,32") fails Mistake { line: 2, .. }
}

test "a mistake in the runners is reported with its line" {
  expect on_two_courses(" ,Long,,,") fails Mistake { line: 2, message: "the runner has no name" }
  expect on_two_courses("Ann,Lung,,,") fails Mistake {
    line: 2,
    message: "there's no course named Lung",
  }

  expect on_two_courses("Ann,Long,,,\nANN,Long,,,") fails Mistake { line: 3, .. }
  expect on_two_courses("Ann,Long,,11:00:00,") fails Mistake {
    line: 2,
    message: `the start "" isn't H:MM:SS`,
  }

  expect on_two_courses("Ann,Long,ten,,") fails Mistake { line: 2, .. }
}

test "a damaged file is read or refused, without a panic" (position: u16, new_byte: u8?) {
  var bytes = copy "\"Ann\",Long,10:00:00,10:45:05,31 32@10:30:00\nBo,Short,9:00:00,,33\n".bytes
  at = Int(position) % bytes.size
  if new_byte is some(byte) { bytes[at] = byte } else { bytes.truncate(at) }
  _ = on_two_courses(bytes.utf8_lossy()) catch mistake { expect 2 <= mistake.line <= 4 }
}
