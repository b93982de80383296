// What a map of the player's own can ask for, and how that's judged. The challenges ask for some of
// the same things.
import ./grid { Cell }
import ./layout { Layout }
import ./pieces { mirror_polish }
import ./survey { Survey }

// A goal's count runs from `least` to `most`, and the maker first offers `usual`. A mirror has no
// count to choose.
pub table Aim | least: Int | usual: Int | most: Int | label: Str {
  junctions   | 1          | 1          | 6         | "Junctions, at least"
  ways        | 3          | 3          | 5         | "Ways at a junction, at least"
  loops       | 1          | 1          | 8         | "Loops around hills, at least"
  highway     | 10         | 40         | 200       | "Paces of highway, at least"
  trail       | 10         | 50         | 200       | "Paces of trail, at most"
  families    | 1          | 1          | 4         | "Families moved in, at least"
  mirror      | 1          | 1          | 1         | "A mirror on the player's own stump"
}

pub data Goal { key aim: Aim, count: Int }

pub fn Goal.wording(self) -> Text {
  match @aim {
    :junctions => "At least {@count.with_noun("junction", "junctions")}"
    :ways => "A junction of at least {@count} ways"
    :loops => "At least {@count.with_noun("loop", "loops")} with a hill inside"
    :highway => "At least {@count} paces of highway"
    :trail => "At most {@count} paces of trail"
    :families => "At least {@count.with_noun("family", "families")} moved in"
    :mirror => "A mirror on a stump of your own"
  }
}

pub data Progress { is_met: Bool, summary: Text }

// What each goal's wording asks for.
pub spec fn Goal.holds(self, survey: Survey, layout: Layout, families: Int) -> Bool {
  match @aim {
    :junctions => survey.junctions.size >= @count
    :ways => any junction in survey.junctions { junction.ways >= @count }
    :loops => survey.loops.count(land => has_hill(land, layout)) >= @count
    :highway => grid.cells.count(cell => survey.trails.wear[cell] >= 120) >= @count
    :trail => grid.cells.count(cell => survey.trails.has(cell)) <= @count
    :families => families >= @count
    :mirror => any piece in layout.pieces { not piece.is_fixed and piece.polish == 100 }
  }
}

pub spec fn has_hill(land: [Cell], layout: Layout) -> Bool {
  any hill in layout.hills { land.has(hill.center) }
}

pub fn Goal.progress(self, survey: Survey, layout: Layout, families: Int) -> Progress {
  claim if @count > 0 { result.is_met == @holds(survey, layout, families) }

  match @aim {
    :junctions => tally(survey.junctions.size, @count, noun_for(@count, "junction", "junctions"))
    :ways => tally(survey.most_ways(), @count, "ways meet")
    :loops => tally(rings_in(survey, layout), @count, noun_for(@count, "loop", "loops"))
    :highway => tally(survey.trails.highway_length(), @count, "paces of highway")
    :trail => {
      paces = survey.trails.length()
      Progress { is_met: paces <= @count, summary: "{paces} of {@count} paces allowed" }
    }
    :families => tally(families, @count, noun_for(@count, "family", "families"))
    :mirror => tally(best_own_polish(layout), mirror_polish, "polish")
  }
}

fn noun_for(count: Int, one: Str, several: Str) -> Text {
  if count == 1 { one } else { several }
}

pub fn tally(count: Int, target: Int, what: Str) -> Progress {
  Progress { is_met: count >= target, summary: "{min(count, target)} of {target} {what}" }
}

// How many different loops have a hill inside.
pub fn rings_in(survey: Survey, layout: Layout) -> Int {
  survey.loops_around(layout.hills.map(hill => hill.center))
}

pub fn best_own_polish(layout: Layout) -> Int {
  layout.pieces.filter(piece => not piece.is_fixed).map(piece => piece.polish).max() else 0
}
