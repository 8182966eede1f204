import random
import ./fixtures { drawn, each_sequence, factorize, grid_of, packed_bytes, random_lists, rebuild }

// These are lines 1 to 10, and the others have three lines each.
const start = "[WEAVING]\nShafts=3\nTreadles=3\n[WARP]\nThreads=2\n[WEFT]\nThreads=02\n"
  + "[THREADING]\n1=1\n2=2\n"

const plan = "[LIFTPLAN]\n1=1,3\n2=2,3\n"
const treadling = "[TREADLING]\n1=3\n2=1\n"
const tieup = "[TIEUP]\n1=3,2\n3=3,1\n"
const whole = start + plan + treadling + tieup

fn refusal(file: [u8]) -> Text? {
  _ = parse(file) catch e { return e.message }

  none
}

fn is_plain_weave(file: [u8]) -> Bool {
  packed_bytes(parse(file).factors()) == packed_bytes(factorize(drawn(["#.", ".#"])))
}

test "a lift plan, a treadling or both will do" {
  expect is_plain_weave(each(start + plan, start + treadling + tieup, whole))
}

test "without a treadling, the tie-up and the treadles are skipped" {
  odd_start = start.replace("Treadles=3", each("", "Treadles=x\nTreadles=y"))
  expect is_plain_weave(odd_start + plan + "[TREADLING]\n[TIEUP]\nx\n9=9\n" + tieup)
}

test "a word is skipped as a key among the lists" {
  expect is_plain_weave(start + "Color=x\n" + plan)
}

test "among the lists, just the keys that start with a letter or outside ASCII are skipped" {
  heading = each("[THREADING]\n", "[LIFTPLAN]\n", "[TREADLING]\n", "[TIEUP]\n")
  (above, some(below)) = whole.cut_text(heading) else panic("it has every section")
  for first in 0..256 {
    is_skipped = first >= 128 or u8(first) is 'A'..='Z' | 'a'..='z' | ';' | ' ' | '\t' | '\n'
    file = concat([above, heading, [u8(first)], "x=1\n", below])
    expect (refusal(file) is none) == is_skipped
    if is_skipped { expect is_plain_weave(file) }

    // A needed line that's skipped that way is missed.
    if first >= 128 {
      message = refusal(concat([above, heading, [u8(first)], below]))
      expect message is some(text) and text.contains(" 1 is missing")
    }
  }
}

test "huge counts take no memory" {
  huge = "{1 << 56}"
  expect is_plain_weave(whole.replace("3", huge))
  expect refusal(whole.replace("Threads=2", "Threads={huge}"))
    == "end 3 is missing from [THREADING]"
}

test "a draft may have no shafts or treadles" {
  file = "[WEAVING]\nShafts=0\nTreadles=0\n[WARP]\nThreads=1\n[WEFT]\nThreads=1\n"
    + "[THREADING]\n1=0\n[TREADLING]\n1=\n"
  expect rebuild(parse(file).factors()) == drawn(["."])
}

test "each word for the shed is known" {
  for i, word in ["true", "YES", "On", "1", "False", "no", "OFF", "0"] {
    expect parse(whole.replace("Shafts", "Rising Shed={word}\nShafts")).is_rising == (i < 4)
  }
}

// How a file is read with these lines first in [WEAVING], from line 2 on.
fn shed_after(lines: [u8]) -> Text {
  loom = parse(concat(["[WEAVING]\n", lines, whole.trim_prefix("[WEAVING]")])) catch e {
    return "refused at {e.message.cut(':').0}"
  }

  if loom.is_rising { "rising" } else { "sinking" }
}

test "no stray bytes among its letters make a sinking shed rise" (seed: u64) {
  var rng = random.new(seed), key = copy each("Rising Shed", "RISINGshed").bytes
  for _ in 0..rng.below(4) {
    stray = if rng.below(2) == 0 { u8(' ') } else { u8(rng.below(256)) }
    ends_key = stray is '=' | ';' | '\n'
    if not (stray.is_letter() or ends_key) { key.insert(rng.below(key.size + 1), stray) }
  }

  is_exact = key.trim_chars(spaces).lower_ascii() == "rising shed"
  expect shed_after(concat([key, "=false"]))
    == if is_exact { "sinking" } else { "refused at line 2" }
}

test "a key with other letters, or in another section, isn't taken for the shed" {
  for key in ["Rising Shed Note", "Rising", "Rising Sheds", "Shed Rising"] {
    expect shed_after("{key}=false") == "rising"
  }

  for heading in ["[WARP]\n", "[LIFTPLAN]\n"] {
    expect is_plain_weave(whole.replace(heading, "{heading}RisingShed=false\n"))
  }
}

test "only one name in one pair of brackets starts a section" {
  for length in 0..=6 {
    each_sequence(length, 4, choices => {
      line = "[" + choices.map(i => ["[", "]", "x", "="][i]).join("")
      is_heading = line.size > 2 and line.ends_with("]") and line.count("[") == line.count("]") == 1
      file = whole.replace("[WARP]", "{line}\nRising Shed=false\n[WARP]")
      expect refusal(file) == if is_heading { none } else { "line 4: expected key=value" }
      expect refusal("{whole}[NOTES]\n{line}\nanything\n") is none
    })
  }
}

test "a bad loom file is refused, and says where" {
  (good, bad, message) = each(
    ("Shafts=3", "Shafts=-3", "line 2: expected how many shafts"),
    ("Treadles=3", "Treadles=", "line 3: expected how many treadles"),
    ("Shafts=3", "Rising Shed=\nShafts=3", "line 2: expected true or false"),
    ("Threads=2", "Threads=0", "line 5: it has no crossings"),
    ("Threads=02", "Threads=0", "line 7: it has no crossings"),
    ("Threads=02", "Threads=99999999999999999999", "line 7: expected how many picks"),
    ("2=2\n", "3=2\n", "line 10: end 3 isn't from 1 to 2"),
    ("2=2\n", "0=2\n", "line 10: end 0 isn't from 1 to 2"),
    ("2=2\n", "+2=2\n", "line 10: expected the end's number"),
    ("2=2\n", "2=4\n", "line 10: shaft 4 isn't from 1 to 3"),
    ("2=2\n", "2=0,2\n", "line 10: shaft 0 isn't from 1 to 3"),
    ("2=2\n", "2=2,\n", "line 10: expected the shaft's number"),
    ("2=2\n", "2=1 2\n", "line 10: expected the shaft's number"),
    ("2=2\n", "01=1\n", "line 10: end 1 comes twice"),
    ("2=2\n", "two=2\n", "end 2 is missing from [THREADING], or line 10 is malformed"),
    ("1=1\n", "", "end 1 is missing from [THREADING]"),
    ("2=2,3\n", "3=2,3\n", "line 13: pick 3 isn't from 1 to 2"),
    ("2=2,3\n", "", "pick 2 is missing from [LIFTPLAN]"),
    ("2=2,3\n", "2=2\n", "pick 2: [LIFTPLAN] and [TREADLING] move different shafts"),
    ("1=3\n", "", "pick 1 is missing from [TREADLING]"),
    ("1=3\n", "1=4\n", "line 15: treadle 4 isn't from 1 to 3"),
    ("1=3\n", "1=3,2\n", "treadle 2 is missing from [TIEUP]"),
    ("[TIEUP]\n", "[TIEUP]\n2=4\n", "line 18: shaft 4 isn't from 1 to 3"),
    ("[TIEUP]\n", "[TIEUP]\n4=1\n", "line 18: treadle 4 isn't from 1 to 3"),
    ("[TIEUP]\n", "[TIEUP]\n2=\n2=\n", "line 19: treadle 2 comes twice"),
    ("3=3,1\n", "[TIEUP]\n3=3,1\n", "line 19: [TIEUP] comes twice"),
    ("[TIEUP]", "[OTHER]", "treadle 1 is missing from [TIEUP]"),
    ("Shafts=3", "", "[WEAVING] has no Shafts"),
    ("Treadles=3", "", "[WEAVING] has no Treadles"),
    ("Threads=2", "Color=2", "[WARP] has no Threads"),
    ("Threads=02", "", "it has no [WEFT] with Threads"),
    ("[THREADING]", "[OTHER]", "it has no [THREADING]"),
    (plan + treadling, "", "it has no [LIFTPLAN] or [TREADLING]"),
  )

  expect refusal(whole.replace(good, bad)) == message
}

test "no wrong byte makes it panic" (at: u8, byte: u8) {
  var file = copy whole.bytes
  file[Int(at) % file.size] = byte
  if refusal(file) is none { expect parse(file).factors().weft.size() == 2 }
}

fn section_of(name: Str, each_list: [List<Size>], edit rng: random.Rng) -> Text {
  var lines = List.filled_by(each_list.size, i => {
    "{i + 1}={each_list[i].map(number => "{number}").join(", ")}\n"
  })

  rng.shuffle(edit lines)
  "[{name}]\n{lines.join("")}"
}

test "any loom file packs as the grid that it weaves" (ends: u8, picks: u8, seed: u64) {
  var rng = random.new(seed)
  (shafts, treadles, is_rising) = (1 + rng.below(12), 1 + rng.below(12), rng.below(2) == 0)
  threading = random_lists(1 + ends % 40, shafts, edit rng)
  ties = random_lists(treadles, shafts, edit rng)
  feet = random_lists(1 + picks % 40, treadles, edit rng)
  moved = feet.map(pressed => pressed.flat_map(treadle => ties[treadle - 1]))
  cloth = grid_of(threading.size, moved.size, (x, y) => {
    is_rising == threading[x].any(shaft => moved[y].has(shaft))
  })

  for (has_plan, has_treadling) in [(true, false), (false, true), (true, true)] {
    var sections: List<Text> = [
      "[WEAVING]\nShafts={shafts}\nTreadles={treadles}\nRising Shed={is_rising}\n",
      "[WARP]\nThreads={threading.size}\n",
      "[WEFT]\nThreads={moved.size}\n",
      section_of("THREADING", threading, edit rng),
      section_of("TIEUP", ties, edit rng),
    ]

    if has_plan { sections.push(section_of("LIFTPLAN", moved, edit rng)) }
    if has_treadling { sections.push(section_of("TREADLING", feet, edit rng)) }
    rng.shuffle(edit sections)
    expect packed_bytes(parse(sections.join("")).factors()) == packed_bytes(factorize(cloth))
  }
}
