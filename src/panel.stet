// The homes that have volunteered, with their people and their meters.
import json { Json }
import time { Date }
import ./names { Name }

// The days on which a person is on the panel, or a meter is in service. Both ends are included.
pub data Tenure { from: Date, to: Date? } where if to is some(last) { from <= last }
pub Tenure is Json

pub spec fn is_during(day: Date, tenure: Tenure) -> Bool {
  tenure.from <= day <= (tenure.to else day)
}

pub fn Tenure.covers(self, day: Date) -> Bool {
  claim result == is_during(day, self)

  @from <= day and not (@to is some(last) and last < day)
}

pub data Panelist is Json { id: Name, born: Date, tenure: Tenure }
pub data Meter is Json { id: Name, tenure: Tenure }

pub data Home { region: Name, consented_on: Date, panelists: List<Panelist>, meters: List<Meter> }

pub fn Home.panelist(self, id: Str) -> read Panelist? { @panelists.first_where(it => it.id == id) }
pub fn Home.meter(self, id: Str) -> read Meter? { @meters.first_where(it => it.id == id) }

pub fn Home.has_distinct_panelists(self) -> Bool {
  claim result == @panelists.all_distinct(panelist => panelist.id)

  every j in 0..@panelists.size {
    every i in 0..j { @panelists[i].id != @panelists[j].id }
  }
}

// Whether this home may replace `earlier`. Stored viewing rests on the consent, and refers to the
// panelists and meters, so those who leave get a last day instead of being dropped.
pub fn Home.continues(self, earlier: Home) -> Bool {
  @consented_on == earlier.consented_on
    and earlier.panelists.all(panelist => @panelist(panelist.id) is not none)
    and earlier.meters.all(meter => @meter(meter.id) is not none)
}
