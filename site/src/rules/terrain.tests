import ./grid { at }
import ./route

test "a pace gets easier with wear, until the grass is gone" {
  expect [0, 40, 80, 160].map(wear => cost_of_pace(:rhino, 4, wear)) == [40, 30, 20, 20]
}

test "small animals go out of their way for a road that a rhino wouldn't bother with" {
  var ground = Ground()
  for column in 0..grid.columns { ground.tread(at(column, 10), 160) }
  species = each(Species.rhino, Species.warthog, Species.guineafowl)
  steps = route.easiest(costs_for(species, Layout {}, ground), at(12, 16), at(26, 16)) else []
  expect steps.has(at(19, 10)) == (species != :rhino)
}
