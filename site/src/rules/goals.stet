// What a map can ask for, and how that's judged. A map of the player's own has up to three goals,
// and most of the challenges are one.
import ./grid { Cell }
import ./layout { Layout }
import ./pieces { mirror_polish }
import ./survey { Survey }

// A goal's count runs from `least` to `most`, and the maker first offers `usual`. A mirror has no
// count to choose.
pub table Aim | least: Int | usual: Int | most: Int | label: Str {
  junctions   | 1          | 1          | 6         | "Junctions, at least"
  ways        | 3          | 3          | 5         | "Ways at a junction, at least"
  loops       | 1          | 1          | 8         | "Loops around hills, at least"
  highway     | 10         | 40         | 200       | "Paces of highway, at least"
  trail       | 10         | 50         | 200       | "Paces of trail, at most"
  families    | 1          | 1          | 4         | "Families moved in, at least"
  mirror      | 1          | 1          | 1         | "A mirror on the player's own stump"
}

pub data Goal { key aim: Aim, count: Int }

pub fn Goal.wording(self) -> Text {
  match @aim {
    :junctions => "At least {@count.with_noun("junction", "junctions")}"
    :ways => "A junction of at least {@count} ways"
    :loops => "At least {@count.with_noun("loop", "loops")} with a hill inside"
    :highway => "At least {@count} paces of highway"
    :trail => "At most {@count} paces of trail"
    :families => "At least {@count.with_noun("family", "families")} moved in"
    :mirror => "A mirror on a stump of your own"
  }
}

// All that a goal is judged by. `families` is how many have moved in.
pub data Evidence { survey: read Survey, layout: read Layout, families: Int }

pub data Progress { is_met: Bool, summary: Text }

// What each goal's wording asks for.
pub spec fn Goal.holds(self, evidence: Evidence) -> Bool {
  Evidence { survey, layout, families } = evidence
  match @aim {
    :junctions => survey.junctions.size >= @count
    :ways => any junction in survey.junctions { junction.ways >= @count }
    :loops => survey.loops.count(land => has_hill(land, layout)) >= @count
    :highway => grid.cells.count(cell => survey.trails.wear[cell] >= 120) >= @count
    :trail => grid.cells.count(cell => survey.trails.has(cell)) <= @count
    :families => families >= @count
    :mirror => any piece in layout.pieces { not piece.is_fixed and piece.polish == 100 }
  }
}

pub spec fn has_hill(land: [Cell], layout: Layout) -> Bool {
  any hill in layout.hills { land.has(hill.center) }
}

// A challenge may have its own words for what's counted.
pub fn Goal.progress(self, evidence: Evidence, words: Str? = none) -> Progress {
  claim if @count > 0 { result.is_met == @holds(evidence) }

  (survey, what) = (evidence.survey, words else @what_is_counted())
  match @aim {
    :junctions => tally(survey.junctions.size, @count, what)
    :ways => tally(survey.most_ways(), @count, what)
    :loops => tally(evidence.loops_around_hills(), @count, what)
    :highway => tally(survey.trails.highway_length(), @count, what)
    :trail => {
      paces = survey.trails.length()
      Progress { is_met: paces <= @count, summary: "{paces} of {@count} {what}" }
    }
    :families => tally(evidence.families, @count, what)
    :mirror => tally(evidence.best_own_polish(), mirror_polish, what)
  }
}

fn Goal.what_is_counted(self) -> Str {
  match @aim {
    :junctions => if @count == 1 { "junction" } else { "junctions" }
    :ways => "ways meet"
    :loops => if @count == 1 { "loop" } else { "loops" }
    :highway => "paces of highway"
    :trail => "paces allowed"
    :families => if @count == 1 { "family" } else { "families" }
    :mirror => "polish"
  }
}

pub fn tally(count: Int, target: Int, what: Str) -> Progress {
  Progress { is_met: count >= target, summary: "{min(count, target)} of {target} {what}" }
}

// How many different loops have a hill inside.
fn Evidence.loops_around_hills(self) -> Int {
  @survey.loops_around(@layout.hills.map(hill => hill.center))
}

fn Evidence.best_own_polish(self) -> Int {
  @layout.pieces.filter(piece => not piece.is_fixed).map(piece => piece.polish).max() else 0
}
