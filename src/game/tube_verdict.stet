// Compares a tube with the true history, to tell its team whether it was worth a date.
import ./sample { Sample }
import ./site { Event }

pub type TubeVerdict = sound | dates_too_old | exposed_to_light | opened

// `event` is the one that left the tube's layer.
pub fn assess_tube(sample: Sample, event: Event) -> TubeVerdict {
  // Checking the grains is a fair use of a tube, so long as no date is then spent on it.
  if sample.state() is :opened { return :opened }
  if sample.has_seen_light { return :exposed_to_light }
  if event.has_mixed_sand() { :dates_too_old } else { :sound }
}
