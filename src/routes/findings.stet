// A finding's JSON, in requests and replies.
import format { Flat }
import json { Json }
import ../game/finding { Age, Citations, Finding, Sequence, StatedYears, Statement, is_range }
import ../game/site { Layer }
import ../game/standing { Judgment, Standing }

// The two forms have no tag, so they're told apart by which fields they have.
pub data Fields {
  older: Layer? = none,
  younger: Layer? = none,
  layer: Layer? = none,
  youngest: StatedYears? = none,
  oldest: StatedYears? = none,
  samples: Citations = [],
}

pub Fields is Json { null_is_none = false }

fn Fields.statement(self) -> Statement? {
  match (@older, @younger, @layer, @youngest, @oldest) {
    (some(older), some(younger), none, none, none) if older != younger =>
      :order(Sequence { older, younger })
    (none, none, some(layer), youngest, oldest) if is_range(youngest, oldest) =>
      :age(Age { layer, youngest, oldest })
    else => none
  }
}

pub type NewFinding = Fields
  where it.statement() is not none,
    "must order two different layers, or give one layer one end or two that are in order"

pub fn from_fields(new: NewFinding) -> Finding {
  statement = new.statement() else panic("a NewFinding has one of the two forms")
  Finding { statement, samples: new.samples }
}

fn to_fields(finding: Finding) -> Fields {
  samples = finding.samples
  match finding.statement {
    :order(Sequence { older, younger }) => Fields { older, younger, samples }
    :age(Age { layer, youngest, oldest }) => Fields { layer, youngest, oldest, samples }
  }
}

pub data FindingView is Json {
  stated: Flat<Fields>,
  standing: Standing,
  through: List<Layer>,
  rests_on: List<Int>,
}

pub fn view(finding: Finding, judgment: Judgment) -> FindingView {
  Judgment { standing, through, rests_on } = judgment
  FindingView { stated: Flat(to_fields(finding)), standing, through, rests_on }
}
