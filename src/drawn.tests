// Draws whole notebooks, and runs them against the slow model.
import ./model { Flower, Pollen, Seed, Variety }
import ./problem { Problem }
import ./relabel

// How a plant came about. Each number picks a plant, modulo the number to choose from.
type Step =
  | buy(Variety)
  | save_seed(mother: u8, Pollen, Flower)
  | cross(mother: u8, father: u8)
  | sow_again(sibling: u8)

// A plant that's sown names its packet in place of its parents.
data Planting { step: Step, is_sown: Bool = false }
type Plantings = List<Planting> where 1 <= it.size <= 12

// Plant n has a packet n of the seed that it grew from, and may name that or an equal one.
data Patio { seeds: List<Seed> = [], sown_from: List<Int?> = [] }

// Picks each plant's parents from the first `choices(plant)` plants. Drawn numbers tend to be
// small, so they count back from the youngest, which makes long lines of descent.
fn grow(plantings: [Planting], choices: fn(Int) -> Int) -> Patio {
  var patio = Patio {}
  for plant, planting in plantings {
    count = choices(plant)
    var packet = plant
    seed: Seed = match planting.step {
      :buy(variety) => :bought(variety)
      _ if count == 0 => :bought(:poblano)
      :save_seed(mother, :of(father), flower) =>
        :bred(pick(mother, count), :of(pick(father, count)), flower)
      :save_seed(mother, pollen, flower) => :bred(pick(mother, count), pollen, flower)
      :cross(mother, father) => :bred(pick(mother, count), :of(pick(father, count)), :unstated)
      :sow_again(_) if plant == 0 => :bought(:poblano)
      :sow_again(sibling) => {
        packet = pick(sibling, plant)
        patio.seeds[packet]
      }
    }

    patio.seeds.push(seed)
    patio.sown_from.push(if planting.is_sown { packet } else { none })
  }

  patio
}

fn pick(number: u8, count: Int) -> u8 { u8(count - 1 - Int(number) % count) }

fn seed_records(seed: Seed) -> Text {
  match seed {
    :bought(variety) => "Variety: {variety.name}\n"
    :bred(mother, pollen, flower) =>
      "{flower_record(flower)}Mother: {mother}\n{father_record(pollen)}"
  }
}

table flower_record(flower: Flower) -> Str {
  :unstated => ""
  :bagged   => "Protected flower: yes\n"
  :open     => "Protected flower: no\n"
}

fn father_record(pollen: Pollen) -> Text {
  match pollen {
    :unstated => ""
    :unknown => "Father: unknown\n"
    :own => "Father: self\n"
    :of(father) => "Smoky: yes\nFather: {father}\n"
  }
}

const subjects = ["Plant", "Packet"]

// What the grower wrote below a heading.
fn Patio.body(self, subject: Str, plant: Int) -> Text {
  records = if subject == "Plant" and @sown_from[plant] is some(packet) {
    "Sown from: {packet}\n"
  } else {
    seed_records(@seeds[plant])
  }

  "{subject} {plant} is picante.\n{records}"
}

// Lists the youngest plant first.
fn Patio.notebook(self) -> Text {
  var text = ""
  for plant in reverse 0..@seeds.size {
    for subject in subjects { text.add("## {subject}: {plant}\n{@body(subject, plant)}") }
  }

  text
}

// Changes the records in a document from this patio's to the other's, as the grower would.
fn Patio.correct(self, document: Str, right: Patio) -> Text {
  var text: Text = document
  for plant in 0..@seeds.size {
    for subject in subjects {
      text = text.replace(@body(subject, plant), right.body(subject, plant))
    }
  }

  text
}

fn without_lines(document: Str, prefix: Str) -> Text {
  document.split('\n').filter(line => not line.starts_with(prefix)).join("\n")
}

test "the shares match the model's, and the grower's text is kept" (plantings: Plantings) {
  patio = grow(plantings, plant => plant)
  var expected = patio.notebook()
  for plant in 0..patio.seeds.size {
    for subject in subjects {
      written = patio.body(subject, plant)
      shares = model.shares_text(patio.seeds, plant)
      expected = expected.replace(written, "{written}Expected ancestry: {shares}\n")
    }
  }

  labeled = relabel.run(patio.notebook()).document
  expect labeled.split('\n').map(line => line.cut_text(" [").0).join("\n") == expected
  expect relabel.run(labeled).document == labeled
}

test "a correction ends as if there'd been no mistake, and lists the packets that differ" (
  plantings: Plantings,
  position: u8,
  correction: Planting,
) {
  var corrected: List<Planting> = copy plantings
  corrected[Int(position) % plantings.size] = correction
  wrong = grow(plantings, plant => plant)
  right = grow(corrected, plant => plant)

  before = relabel.run(wrong.notebook())
  after = relabel.run(wrong.correct(before.document, right))
  fresh = relabel.run(right.notebook())
  expect without_lines(after.document, "Rewrite packet:") == fresh.document

  differing =
    fresh.changes.filter(change => change.subject is :packet and not before.changes.has(change))
  expect after.rewrites
    == differing.map(change => relabel.Rewrite { packet: change.name, caption: change.after })
  expect relabel.run(after.document).rewrites == after.rewrites
}

test "a notebook is refused exactly when a plant is its own ancestor" (plantings: Plantings) {
  patio = grow(plantings, _ => plantings.size)
  _ = relabel.run(patio.notebook()) catch mistake {
    (name, rest) = mistake.message.cut_text(" is listed as its own ancestor")
    expect rest is not none
    expect name.to_int() is some(plant) and model.is_own_ancestor(patio.seeds, plant)
    return
  }

  for plant in 0..plantings.size { expect not model.is_own_ancestor(patio.seeds, plant) }
}

test "a slip of the keyboard is refused, or is labeled once and for all" {
  patio = Patio {
    seeds: [:bought(:poblano), :bred(0, :unstated, :unstated)],
    sown_from: [none, none],
  }

  document = relabel.run(patio.notebook()).document
  slip = each("[", "]", "*", "_", ":", "\n", "\r", " ", "#", "ñ", "\u{A0}", "```", "<!--")
  for at in 0..=document.size {
    labeled = relabel.run(document[..at] + slip + document[at..]) catch Problem(_) { continue }
    again = relabel.run(labeled.document)
    expect again.document == labeled.document
    expect again.changes == []
  }
}
