// Runs whole notebooks against a slow model, which follows every path back to the founders.
import ./problem { Problem }
import ./relabel

// Plants are named by their positions. A parent is one, modulo the number to choose from.
type Seed =
  | bought(Variety)
  | crossed(mother: u8, father: u8)
  | bagged(mother: u8)
  | open(mother: u8)

type Variety = habanero | poblano | serrano
type Patio = List<Seed> where 1 <= it.size <= 12

// Picks each plant's parents from the first `choices(plant)` plants.
fn sow(seeds: [Seed], choices: fn(Int) -> Int) -> List<Seed> {
  List.filled_by(seeds.size, plant => {
    count = u8(choices(plant))
    if count == 0 { return Seed.bought(:poblano) }

    match seeds[plant] {
      :bought(variety) => :bought(variety)
      :crossed(mother, father) => :crossed(mother % count, father % count)
      :bagged(mother) => :bagged(mother % count)
      :open(mother) => :open(mother % count)
    }
  })
}

fn parents(seed: Seed) -> List<u8> {
  match seed {
    :bought(_) => []
    :crossed(mother, father) => [mother, father]
    :bagged(mother) => [mother, mother]
    :open(mother) => [mother]
  }
}

const whole = 1 << 12

// A plant's share of a variety, or of "unknown", out of `whole`.
fn share(seeds: [Seed], plant: Int, name: Str) -> Int {
  seed = seeds[plant]
  if seed is :bought(variety) {
    return if variety.name == name { whole } else { 0 }
  }

  from_stranger = if seed is :open(_) and name == "unknown" { whole } else { 0 }
  (parents(seed).sum(parent => share(seeds, parent, name)) + from_stranger) / 2
}

fn shares_text(seeds: [Seed], plant: Int) -> Text {
  var names =
    Variety.all.map(variety => "{variety.name}").sorted_by(name => -share(seeds, plant, name))
  names.push("unknown")
  names.retain(name => share(seeds, plant, name) > 0)
  shown = names.map(name => {
    part = share(seeds, plant, name)
    common = part.gcd(whole)
    if part == whole { "all {name}" } else { "{part / common}/{whole / common} {name}" }
  })

  shown.join(", ")
}

fn records(seed: Seed) -> Text {
  match seed {
    :bought(variety) => "Variety: {variety.name}"
    :crossed(mother, father) => "Mother: {mother}\nSmoky: yes\nFather: {father}"
    :bagged(mother) => "Protected flower: yes\nMother: {mother}"
    :open(mother) => "Mother: {mother}"
  }
}

fn notes(seeds: [Seed], plant: Int) -> Text { "Pot {plant} is picante.\n{records(seeds[plant])}\n" }

// Lists the youngest plant first, each with a packet of the seed that it grew from.
fn notebook(seeds: [Seed]) -> Text {
  var text = ""
  for plant in reverse 0..seeds.size {
    for subject in ["Plant", "Packet"] { text.add("## {subject}: {plant}\n{notes(seeds, plant)}") }
  }

  text
}

fn without_lines(document: Str, prefix: Str) -> Text {
  document.split('\n').filter(line => not line.starts_with(prefix)).join("\n")
}

test "the shares match the model's, and the grower's text is kept" (patio: Patio) {
  seeds = sow(patio, plant => plant)
  var expected = notebook(seeds)
  for plant in 0..seeds.size {
    written = notes(seeds, plant)
    expected =
      expected.replace(written, "{written}Expected ancestry: {shares_text(seeds, plant)}\n")
  }

  labeled = relabel.run(notebook(seeds)).document
  expect labeled.split('\n').map(line => line.cut_text(" [").0).join("\n") == expected
  expect relabel.run(labeled).document == labeled
}

test "a correction ends as if there'd been no mistake, and lists the packets that differ" (
  patio: Patio,
  position: u8,
  correction: Seed,
) {
  corrected_plant = Int(position) % patio.size
  var corrected: List<Seed> = copy patio
  corrected[corrected_plant] = correction
  wrong = sow(patio, plant => plant)
  right = sow(corrected, plant => plant)

  before = relabel.run(notebook(wrong))
  after = relabel.run(
    before.document.replace(notes(wrong, corrected_plant), notes(right, corrected_plant))
  )
  fresh = relabel.run(notebook(right))
  expect without_lines(after.document, "Rewrite packet:") == fresh.document

  differing =
    fresh.changes.filter(change => change.subject is :packet and not before.changes.has(change))
  expect after.rewrites
    == differing.map(change => relabel.Rewrite { packet: change.name, caption: change.after })
  expect relabel.run(after.document).rewrites == after.rewrites
}

fn is_own_ancestor(seeds: [Seed], plant: Int) -> Bool {
  var ancestors = Set.of(parents(seeds[plant]))
  for _ in seeds {
    for ancestor in ancestors.keys() { ancestors.extend(parents(seeds[ancestor])) }
  }

  ancestors.has(u8(plant))
}

test "a notebook is refused exactly when a plant is its own ancestor" (patio: Patio) {
  seeds = sow(patio, _ => patio.size)
  _ = relabel.run(notebook(seeds)) catch mistake {
    (name, rest) = mistake.message.cut_text(" is listed as its own ancestor")
    expect rest is not none and name.to_int() is some(plant) and is_own_ancestor(seeds, plant)
    return
  }

  for plant in 0..seeds.size { expect not is_own_ancestor(seeds, plant) }
}

test "a slip of the keyboard is refused, or is labeled once and for all" {
  seeds: List<Seed> = [:bought(:poblano), :open(0)]
  document = relabel.run(notebook(seeds)).document
  slip = each("[", "]", "*", "_", ":", "\n", "\r", " ", "#", "ñ", "\u{A0}", "```", "<!--")
  for at in 0..=document.size {
    labeled = relabel.run(document[..at] + slip + document[at..]) catch Problem(_) { continue }
    again = relabel.run(labeled.document)
    expect again.document == labeled.document
    expect again.changes == []
  }
}
