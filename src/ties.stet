// Trials are tied if they have the same box. A log of repeated trials can be nearly all ties, so
// whatever is searched or measured for each trial should hold just one of each.
//
// All of that goes through `groups`. Call it to work with the different boxes, and `without_ties`
// if you need their trials. To leave out the beaten trials too, call `front.unbeaten_without_ties`.
import ./batches { Trial }
import ./boxes { Box }

// The trials that have this box. `first` is the position of the earliest.
pub data Group { box: Box, first: Size, has_several: Bool }

// Returns a group for each different box, in the order in which the boxes first come.
pub fn groups(trials: [Trial]) -> List<Group> {
  claim are_groups_of(result, trials)

  var places = Map<Box, Size>(), found = List<Group>()
  for at, trial in trials {
    invariant every box, place in places { place < found.size and found[place].box == box }
    invariant every place, group in found { places.get(group.box) == place }

    place = places.get_or_insert(trial.box, found.size)
    if place == found.size {
      found.push(Group { box: trial.box, first: at, has_several: false })
    } else {
      found[place].has_several = true
    }
  }

  found
}

// The groups are in order, and each trial is the first of one, or is tied with an earlier first.
pub spec fn are_groups_of(groups: [Group], trials: [Trial]) -> Bool {
  (every group in groups {
    group.first < trials.size
      and trials[group.first].box == group.box
      and group.has_several
        == any at, trial in trials { at != group.first and trial.box == group.box }
  })
    and (every j in 0..groups.size {
      every i in 0..j { groups[i].first < groups[j].first }
    })
    and every at, trial in trials {
      any group in groups { group.first <= at and group.box == trial.box }
    }
}

// Keeps the first trial of each group.
pub fn without_ties(trials: [Trial]) -> List<Trial> {
  claim are_first_of_each_tie(result, trials)

  groups(trials).map(group => trials[group.first])
}

// Each of `few` is one of `trials`, and every trial before it is tied with an earlier one of `few`.
pub spec fn are_first_of_each_tie(few: [Trial], trials: [Trial]) -> Bool {
  (every trial in trials {
    any each in few { each.box == trial.box }
  })
    and every place, each in few {
      any at, trial in trials {
        trial == each and every earlier in 0..at {
          any before in 0..place { few[before].box == trials[earlier].box }
        }
      }
    }
}
