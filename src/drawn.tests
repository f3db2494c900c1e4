// Draws whole notebooks, and runs them against the slow model.
import ./drawn_notes { Aside, Note, Notes, Subnote, subnote_lines }
import ./expected { check_second_run, refusal, reminder_of, settled }
import ./model { Flower, Hybrid, Pollen, Seed, Side, Variety }
import ./notebook
import ./problem { Problem }
import ./relabel
import ./reminders

// How a plant came about. Each number picks a plant, modulo the number to choose from.
type Step =
  | buy(Variety)
  | save_seed(mother: u8, Pollen, Flower)
  | cross(mother: u8, father: u8)
  | sow_again(sibling: u8)
  | receive(Hybrid)

// A plant that's sown names its packet in place of its parents.
data Planting { step: Step, is_sown: Bool, notes: Notes }
type Plantings = List<Planting> where 1 <= it.size <= 12

// Plant n has a packet n of the seed that it grew from, and may name that or an equal one.
data Patio {
  seeds: List<Seed> = [],
  sown_from: List<Int?> = [],
  notes: List<Notes> = [],
  imagined: List<Seed> = [],
}

fn Patio.family(self) -> List<Seed> { @seeds + @imagined }

fn Patio.of(seeds: [Seed]) -> Patio {
  Patio {
    seeds,
    sown_from: List.filled(seeds.size, none),
    notes: List.filled(seeds.size, Notes {}),
  }
}

// Picks each plant's parents from the first `choices(plant)` plants. Drawn numbers tend to be
// small, so they count back from the youngest, which makes long lines of descent.
fn grow(plantings: [Planting], choices: fn(Int) -> Int) -> Patio {
  var patio = Patio {}, received = Map<(Int, Bool), Seed>()
  for plant, planting in plantings {
    count = choices(plant)
    var packet = plant
    var seed: Seed = match planting.step {
      :buy(variety) => :bought(variety)
      :receive(hybrid) => :received(hybrid, 0, 0)
      _ if count == 0 => :bought(:poblano)
      :save_seed(mother, :of(father), flower) =>
        :bred(pick(mother, count), :of(pick(father, count)), flower)
      :save_seed(mother, pollen, flower) => :bred(pick(mother, count), pollen, flower)
      :cross(mother, father) => :bred(pick(mother, count), :of(pick(father, count)), :unstated)
      :sow_again(_) if plant == 0 => :bought(:poblano)
      :sow_again(sibling) => {
        packet = pick(sibling, plant)
        patio.seeds[packet]
      }
    }

    // The grower settles a false alarm by giving the father.
    if seed is :bred(mother, :unstated, :bagged) and planting.notes.may_be_suspect() {
      seed = :bred(mother, :own, :bagged)
    }

    // Each packet's record and each plant's has imagined parents of its own.
    is_sown = planting.is_sown or model.is_only_for_packets(seed)
    if seed is :received(hybrid, _, _) {
      record = (if is_sown { packet } else { plant }, is_sown)
      seed = received.get_or_insert(record, hybrid.breed(edit patio.imagined, plantings.size))
    }

    patio.seeds.push(seed)
    patio.notes.push(planting.notes)
    patio.sown_from.push(if is_sown { packet } else { none })
  }

  patio
}

fn pick(number: u8, count: Int) -> u8 { u8(count - 1 - Int(number) % count) }

fn seed_records(seed: Seed) -> Text {
  match seed {
    :bought(variety) => "Variety: {variety.name}\n"
    :bred(mother, pollen, flower) =>
      "{flower_record(flower)}Mother: {mother}\n{father_record(pollen)}"
    :received(hybrid, _, _) =>
      "Received as: F{hybrid.selfings + 1} of {cross_text(hybrid.mother, hybrid.father)}\n"
  }
}

fn cross_text(mother: Side, father: Side) -> Text {
  if mother == father and mother is :name(variety) { return variety.name }
  sides = [mother, father].map(side => match side {
    :name(variety) => "{variety.name}"
    :cross(hers, his) => "({cross_text(hers, his)})"
  })

  sides.join(" x ")
}

table flower_record(flower: Flower) -> Str {
  :unstated => ""
  :bagged   => "Protected flower: yes\n"
  :open     => "Protected flower: no\n"
}

fn father_record(pollen: Pollen) -> Text {
  match pollen {
    :unstated => ""
    :unknown => "Father: unknown\n"
    :own => "Father: self\n"
    :of(father) => "Smoky: yes\nFather: {father}\n"
  }
}

const subjects = ["Plant", "Packet"]

// An entry's records, after a line that's in no other entry.
fn Patio.body(self, subject: Str, plant: Int) -> Text {
  records = if subject == "Plant" and @sown_from[plant] is some(packet) {
    "Sown from: {packet}\n"
  } else {
    seed_records(@seeds[plant])
  }

  notes = @notes[plant]
  lines = records.lines().map(line => "{notes.bullet()}{line}{notes.after_values.markup}\n")
  "{subject} {plant} is picante.\n{lines.join("")}"
}

// Lists the youngest plant first.
fn Patio.notebook(self) -> Text {
  var text = ""
  for plant in reverse 0..@seeds.size {
    for subject in subjects {
      text.add("## {subject}: {plant}{@notes[plant].asides()}\n")
      text.add(@notes[plant].around(@body(subject, plant)))
    }
  }

  text
}

// Changes the records in a document from this patio's to the other's, as the grower would.
fn Patio.correct(self, document: Str, right: Patio) -> Text {
  var text: Text = document
  for plant in 0..@seeds.size {
    for subject in subjects {
      text = text.replace(@body(subject, plant), right.body(subject, plant))
    }
  }

  text
}

fn without_reminders(document: Str) -> Text {
  opening = "Rewrite packet: it said"
  document.split('\n').filter(line => not line.trim_prefix("- ").starts_with(opening)).join("\n")
}

// The notebook as the model would leave it, given what the out-of-date paper packets say.
fn Patio.labeled(self, outdated: Map<Int, Text> = Map()) -> Text {
  var text = ""
  for plant in reverse 0..@seeds.size {
    (label, shares) = (model.label_text(@family(), plant), model.shares_text(@family(), plant))
    notes = @notes[plant]
    for subject in subjects {
      text.add("## {subject}: {plant}{notes.asides()} [{label}]\n")
      var added = "{notes.bullet()}Expected ancestry: {shares}\n"
      if subject == "Packet" and outdated.get(plant) is some(said) {
        added.add("{notes.bullet()}{reminder_of(said)}\n")
      }

      text.add(notes.around(@body(subject, plant), added))
    }
  }

  text
}

test "labels and shares match the model's, and the grower's text is kept" (plantings: Plantings) {
  patio = grow(plantings, plant => plant)
  newline = each("\n", "\r\n")
  expect settled(patio.notebook().replace("\n", newline)) == patio.labeled().replace("\n", newline)
}

// Adds a packet for every pair of plants, so that the rarer kinds of cross needn't be drawn.
fn check_every_cross(patio: Patio) {
  family = patio.family()
  var document = patio.notebook(), expected = List<Text>()
  for mother in 0..patio.seeds.size {
    for father in 0..patio.seeds.size {
      seed = Seed.bred(u8(mother), :of(u8(father)), :unstated)
      document.add("## Packet: {mother}x{father}\n{seed_records(seed)}")
      expected.push("{mother}x{father}: {model.caption(family + [seed], family.size)}")
    }
  }

  changes = relabel.run(document).changes
  for at, change in changes.last_items(expected.size) {
    expect "{change.name}: {change.after}" == expected[at]
  }

  expect changes.size == 2 * patio.seeds.size + expected.size
}

test "every cross in a drawn family matches the model's" (plantings: Plantings) {
  check_every_cross(grow(plantings, plant => plant))
}

test "every cross matches the model's, in a line of crosses back and sibling crosses" {
  var seeds: List<Seed> = [:bought(:poblano), :bought(:poblano), :bought(:habanero)]
  for mate in [0, each(0, 1, 2, 3, 4), each(0, 2, 3, 5, 6), each(1, 4, 7, 8)] {
    // Two siblings come from the youngest plant and a founder, an elder, its sibling or itself.
    seed = Seed.bred(u8(seeds.size - 1), :of(u8(mate)), :unstated)
    seeds.extend([seed, seed])
  }

  check_every_cross(Patio.of(seeds))
}

test "every cross matches the model's, in a line of plants that are all of one variety" {
  var seeds: List<Seed> = [:bought(:poblano), :bought(:poblano)]
  for mate in [each(0..2), each(0..3), each(0..4)] {
    seeds.push(:bred(u8(seeds.size - 1), :of(u8(mate)), :unstated))
  }

  check_every_cross(Patio.of(seeds))
}

test "every cross matches the model's, among two records of one hybrid and their descendants" (
  hybrid: Hybrid,
) {
  check_crosses_around(hybrid)
}

test "every cross matches the model's, around a received cross back" {
  (poblano, other) = (Side.name(:poblano), Side.name(each(:habanero, :unknown, :poblano)))
  once = Side.cross(:cross(poblano, other), poblano)
  mate = each(poblano, other, :cross(poblano, poblano))
  (mother, father) = each((once, mate), (mate, once))
  check_crosses_around(Hybrid { mother, father, selfings: each(0, 2) })
}

fn check_crosses_around(hybrid: Hybrid) {
  steps: List<Step> = [
    :buy(:poblano),
    :buy(:habanero),
    :receive(hybrid),
    :receive(hybrid),
    :sow_again(0),
    :cross(0, 1),
    :save_seed(1, :own, :unstated),
    :cross(0, 6),
  ]
  plantings = steps.map(step => Planting { step, is_sown: true, notes: Notes {} })
  check_every_cross(grow(plantings, plant => plant))
}

test "the deepest cross at the last generation is as if every plant had been recorded" {
  var seeds: List<Seed> = [:bought(:habanero)]
  for _ in 0..21 {
    seeds.extend([:bought(:poblano), :bred(u8(seeds.size - 1), :of(u8(seeds.size)), :unstated)])
  }

  for _ in 1..99 { seeds.push(:bred(u8(seeds.size - 1), :own, :unstated)) }

  bred = relabel.run(Patio.of(seeds).notebook()).changes[0].after
  expect bred == "BC20F99 self-pollinated; 2097151/2097152 poblano, 1/2097152 habanero"

  cross = "{"(".repeat(20)}habanero{" x poblano)".repeat(20)} x poblano"
  outcome = relabel.run("# Packet: A\nReceived as: {each("F99", "BC20F99")} of {cross}")
  expect outcome.changes[0].after == bred.replace("self-pollinated", "received seed")
}

test "a correction ends as if there'd been no mistake, and lists the packets that differ" (
  plantings: Plantings,
  position: u8,
  step: Step,
  is_sown: Bool,
) {
  var corrected: List<Planting> = copy plantings
  edit planting = corrected[Int(position) % plantings.size]
  planting.step = step
  planting.is_sown = is_sown
  wrong = grow(plantings, plant => plant)
  right = grow(corrected, plant => plant)

  before = relabel.run(wrong.notebook())
  after = relabel.run(wrong.correct(before.document, right))
  expect without_reminders(after.document) == right.labeled()

  var differing = List<relabel.Rewrite>()
  for packet in reverse 0..plantings.size {
    caption = model.caption(right.family(), packet)
    if caption != model.caption(wrong.family(), packet) {
      differing.push(relabel.Rewrite { packet: "{packet}", caption })
    }
  }

  expect after.rewrites == differing
  check_second_run(after)
}

// What the grower does between two runs: perhaps a correction, and rewriting some packets.
data Session { correction: (u8, Step)?, rewritten: List<u8> }
type Sessions = List<Session> where it.size <= 4

test "as I correct and tick off, just the packets that I haven't rewritten are listed" (
  plantings: Plantings,
  outdated_at_first: List<u8>,
  sessions: Sessions,
) {
  var current: List<Planting> = copy plantings
  var patio = grow(current, plant => plant)
  var outdated = Map<Int, Text>()
  for number in outdated_at_first {
    outdated[pick(number, plantings.size)] = "founder; all Ancho"
  }

  var document = patio.labeled(outdated)
  for session in sessions {
    if session.correction is some((number, step)) {
      current[pick(number, current.size)].step = step
    }

    right = grow(current, plant => plant)
    done = session.rewritten.map(number => "{pick(number, plantings.size)}")

    var ticked_off = List<Text>(), listed = List<relabel.Rewrite>()
    for packet in reverse 0..plantings.size {
      if done.has("{packet}") and outdated.swap_remove(packet) is not none {
        ticked_off.push("{packet}")
      }

      (said, caption) =
        (model.caption(patio.family(), packet), model.caption(right.family(), packet))
      if said != caption { _ = outdated.get_or_insert(packet, said) }
      if outdated.has(packet) { listed.push(relabel.Rewrite { packet: "{packet}", caption }) }
    }

    outcome = reminders.tick_off_and_relabel(patio.correct(document, right), done)
    expect outcome.ticked_off == ticked_off and outcome.rewrites == listed
    expect outcome.document == right.labeled(outdated)
    document = outcome.document
    patio = right
  }
}

// Every place among them is tried, so a long list would be slow.
type FewNotes = List<Note> where it.size <= 6

test "wherever a reminder is among my notes, ticking it off changes nothing else that's read" (
  above: FewNotes,
  below: FewNotes,
) {
  line = each("", "- ", "  ") + reminder_of("founder") + each("", " Soon.", " <!-- -->")
  notes = Notes { above_records: above, below_records: below }.around("")
  head = "# Plant: B\nVariety: ?\n# Packet: A\nMother: B\n"
  lines = notes.split('\n').list()
  for at in 0..=lines.size {
    before = head + lines[..at].map(note => "{note}\n").join("")
    after = lines[at..].map(note => "{note}\n").join("") + "\nFather: self\n"
    listed = relabel.run("{before}{line}\n{after}") catch Problem(_) { continue }
    ticked = reminders.tick_off_and_relabel(listed.document, ["A"])
    expect ticked.changes == [] and ticked.rewrites == []
    expect ticked.ticked_off == listed.rewrites.map(rewrite => rewrite.packet)
    check_second_run(ticked)

    // The line may be commented out, or may uncover old shares that get a reminder of their own.
    found = notebook.parse(listed.document).entries[1].record(:reminder)?.line else {
      expect ticked.document == listed.document
      continue
    }

    kept = found.text.replace("Rewrite packet", "Earlier reminder") + "\n"
    var allowed: List<Text> = [kept, kept.replace("Earlier reminder", "- Earlier reminder")]
    if found.text.ends_with("done.") { allowed.push("") }
    (top, bottom) = (listed.document[..found.start], listed.document[found.end() + 1..])
    expect allowed.any(left => ticked.document == "{top}{left}{bottom}")
  }
}

test "a notebook is refused exactly when a plant is its own ancestor" (plantings: Plantings) {
  patio = grow(plantings, _ => plantings.size)
  _ = relabel.run(patio.notebook()) catch mistake {
    (name, rest) = mistake.message.cut_text(" is listed as its own ancestor")
    expect rest is not none
    expect name.to_int() is some(plant) and model.is_own_ancestor(patio.family(), plant)
    return
  }

  for plant in 0..plantings.size { expect not model.is_own_ancestor(patio.family(), plant) }
}

test "a plant may copy its packet's records, unless they have a protected flower and no father" (
  plantings: Plantings,
) {
  patio = grow(plantings, plant => plant)
  for plant, seed in patio.seeds {
    var copied = copy patio
    copied.sown_from[plant] = none
    if seed is :received(hybrid, _, _) {
      // The copy is another record, so the plant is no longer a sibling of the packet's others.
      copied.seeds[plant] = hybrid.breed(edit copied.imagined, plantings.size)
    }

    document = copied.notebook()
    if model.is_only_for_packets(seed) {
      flower_line = document.cut_text(copied.body("Plant", plant)).0.count("\n") + 2
      expect refusal(document).starts_with("{flower_line}: ")
    } else {
      expect relabel.run(document).document == copied.labeled()
    }
  }
}

type HeadingPart = old_label | space | own(Aside)

fn heading_with(parts: [HeadingPart], label: Str) -> Text {
  markup = parts.map(part => match part {
    :old_label => label
    :space => " "
    :own(aside) => aside.markup
  })

  "# Plant: A{markup.join("")}"
}

test "a heading ends up with just the right label and all my brackets, or stops the edit" (
  before: List<HeadingPart>,
  after: List<HeadingPart>,
) {
  parts = before + [each(HeadingPart.old_label, :space)] + after
  document = "{heading_with(parts, "[F2 sibling cross]")}\nVariety: ?"

  // Each @ is a label, and a bracket that's never closed is no pair.
  outline = heading_with(parts, "@").replace(Aside.unclosed.markup, "died")
  if outline.count("@") > 1 or outline.contains("]@") or outline.contains("@[") {
    expect refusal(document).starts_with("1: ")
    return
  }

  labeled = settled(document)
  added = if outline.has('@') { "" } else { " [founder]" }
  heading = heading_with(parts, "[founder]")
  end = heading.trim_end().size
  expect labeled.lines()[0] == heading[..end] + added + heading[end..]
}

test "whichever lines are added, the notes under a record stay there" (notes: List<Subnote>) {
  shares = "Expected ancestry: all Poblano"
  (last, updated, added): (Str, Str, List<Text>) = each(
    ("Mother:", "Mother:", [shares, reminder_of("founder")]),
    ("Expected ancestry:", shares, [reminder_of("founder")]),
    ("Expected ancestry: all Ancho", shares, [reminder_of("founder; all Ancho")]),
    (
      "Expected ancestry: ask Luz",
      shares,
      ["Earlier ancestry: ask Luz", reminder_of("founder; ask Luz")],
    ),
  )
  (indent, bullet) = each(("", ""), ("", "- "), ("  ", "* "), ("\t", "- "))
  below = each(
    "",
    "\n",
    "\n\n{indent}- Hot\n{indent}  - very\n",
    "\n{indent}  # Notes\n  Hot",
    "\n```\n  pH\n  ```",
  )
  newline = each("\n", "\r\n")

  top = "# Packet: A [founder]\nVariety: Poblano\n{indent}{bullet}"
  under = "\n{subnote_lines(notes, indent)}"
  new_lines = added.map(line => "{indent}{bullet}{line}").join("\n")
  document = "{top}{last}{under.trim_suffix("\n")}{below}"
  labeled = settled(document.replace("\n", newline))
  expect labeled == "{top}{updated}{under}{new_lines}{below}".replace("\n", newline)
}

test "a slip of the keyboard is refused, or is labeled once and for all" {
  patio = Patio.of([:bought(:poblano), :bred(0, :unstated, :unstated)])

  document = relabel.run(patio.notebook()).document
  slip = each("[", "]", "*", "_", ":", "\n", "\r", " ", "#", "ñ", "\u{A0}", "```", "<!--")
  for at in 0..=document.size {
    labeled = relabel.run(document[..at] + slip + document[at..]) catch Problem(_) { continue }
    check_second_run(labeled)
  }
}

test "a slip in a received record is refused, or is left as typed and labeled once and for all" {
  record = "Received as: BC1F2 of (Pepper X x A (red)) x A (red) <!-- or\nB -->"
  slip =
    each("(", ")", " x ", "×", "*", "_", ", ", "`", " ", "\r", "\u{A0}", "<!--", "-->", "<!-- -->")
  for at in "Received as: ".size..=record.size {
    typed = record[..at] + slip + record[at..]
    labeled = relabel.run("# Packet: A\n{typed}\n# Plant: B\nSown from: A\n") catch mistake {
      is_commented_out = typed.starts_with("Received as: <!--BC")
      (line, key) = if is_commented_out { (1, "Mother") } else { (2, "Received as") }
      expect mistake.line == line and mistake.message.contains(key)
      continue
    }

    expect labeled.document.contains("\n{typed.cut('\n').0}\n")
    check_second_run(labeled)
  }
}

test "wherever a comment's marks are typed, a run doesn't change what the next one reads" {
  document = "# Plant: A\nVariety: B\n# Packet: C\nHot\nMother: A\nFather: self\n"
  for first in 0..=document.size {
    opened = document[..first] + "<!--" + document[first..]
    for at in 0..=opened.size {
      labeled = relabel.run(opened[..at] + "-->" + opened[at..]) catch Problem(_) { continue }
      check_second_run(labeled)
    }
  }
}

test "no remark on a line of shares is lost, wherever it's typed" (
  plantings: Plantings,
  position: u8,
  column: u8,
  words: Text,
) {
  var patio = grow(plantings, plant => plant)
  plant = Int(position) % plantings.size
  if words.contains("<!--") or words.contains("-->") { patio.notes[plant].leave_no_marks_to_pair() }

  bullet = patio.notes[plant].bullet()
  records = patio.body("Plant", plant) + patio.notes[plant].under_records()
  above = "{records}{bullet}Expected ancestry: "
  shares = model.shares_text(patio.family(), plant)
  at = shares.size - Int(column) % (shares.size + 1)
  remarked = "{shares[..at]}({words.replace("\n", " ")}){shares[at..]}"

  labeled = patio.labeled()
  expect relabel.run(labeled.replace(above + shares, above + remarked)).document
    == labeled.replace(above + shares, "{above}{shares}\n{bullet}Earlier ancestry: {remarked}")
}
