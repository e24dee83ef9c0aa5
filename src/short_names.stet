// Finds the riders whose short names don't say whose strip it is, as someone else goes by them too.
import unicode
import ./names { as_printed }
import ./riders { Rider }

pub spec fn goes_by(rider: Rider) -> Str { rider.short_name else rider.name }

// The rider at `at` has a short name, and another rider goes by one that's the same in print.
pub spec fn has_namesake(riders: [Rider], at: Int) -> Bool {
  rider = riders.get(at) else return false
  short_name = rider.short_name else return false
  any i, other in riders {
    i != at and unicode.nfc(goes_by(other)) == unicode.nfc(short_name)
  }
}

pub fn mark_shared(edit riders: List<Rider>) {
  claim riders.size == old riders.size and every i, rider in riders {
    rider == Rider { ..(old riders)[i], shares_short_name: has_namesake(old riders, i) }
  }

  names = riders.map(rider => as_printed(rider.caption_name()))
  shared_names = repeated(names)
  for at, edit rider in riders {
    rider.shares_short_name = rider.short_name is not none and shared_names.has(names[at])
  }
}

fn repeated(names: [Text]) -> Set<Text> {
  claim every at, name in names {
    result.has(name) == any i, other in names { i != at and other == name }
  }

  var seen = Set<Text>(), seen_again = Set<Text>()
  for done, name in names {
    invariant every each: Text {
      seen.has(each) == any i in 0..done { names[i] == each }
    }

    invariant every each: Text {
      seen_again.has(each) == any i in 0..done {
        names[i] == each and any j in 0..i { names[j] == each }
      }
    }

    if not seen.add(name) { seen_again.add(name) }
  }

  seen_again
}
