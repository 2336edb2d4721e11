// What each of several batches offers that the rest don't.
import big { Integer }
import parallel
import ./batches { Batch, Trial, boxes_of }
import ./front
import ./volume

// `adds` is what the trial, by itself, would add to the other batches.
pub data Offer { trial: Trial, adds: Integer }

// `alone` is the part of `volume` that no other batch covers.
pub data Standing { volume: Integer, alone: Integer, offers: List<Offer> }

pub fn pooled(batches: [Batch]) -> List<Trial> { batches.flat_map(batch => batch.trials) }

// Compares one batch with all of the others together.
pub fn standing(batches: [Batch], at: Size) -> Standing {
  require at < batches.size

  ours = batches[at].trials
  rivals = front.unbeaten(pooled(batches[..at]) + pooled(batches[at + 1..]))
  Standing {
    volume: front.total_volume(ours),
    alone: front.total_volume(rivals + ours).sub(front.total_volume(rivals)),
    offers: offered_alone(ours, rivals),
  }
}

fn offered_alone(ours: [Trial], rivals: [Trial]) -> List<Offer> {
  rival_boxes = boxes_of(rivals)
  unmatched =
    front.unbeaten(ours).filter(trial => not rivals.any(rival => rival.box.contains(trial.box)))
  parallel.map(unmatched, trial => Offer { trial, adds: volume.added(trial.box, rival_boxes) })
}
