// Regions that a question asks to see together. Areas aren't stored.
import json { Json }
import ./names { Name }
import ./population { Population }
import ./refusals

pub type RegionIds = List<Name> where 2 <= it.size
pub data Area is Json { id: Name, regions: RegionIds }
pub type Areas = List<Area> where 1 <= it.size

// `region` is a position in the population's list, as in a panelist's cell.
pub fn Area.has(self, totals: Population, region: Int) -> Bool {
  claim result
    == (0 <= region < totals.regions.size
      and any id in @regions { id == totals.regions[region].id })

  totals.regions.get(region) is some(it) and @regions.has(it.id)
}

pub fn Area.people(self, totals: Population) -> Int {
  totals.regions.filter(region => @regions.has(region.id)).sum(region => region.people)
}

// Withholding relies on this. Areas that overlapped could be subtracted from each other.
pub fn check_distinct(areas: [Area]) {
  claim succeeds == are_distinct(areas)

  var ids = Set<Text>(), regions = Set<Text>()
  for i, area in areas {
    invariant are_distinct(areas[..i])
    invariant every id: Text { ids.has(id) == areas[..i].any(it => it.id == id) }
    invariant every id: Text {
      regions.has(id) == areas[..i].any(it => it.regions.any(name => name == id))
    }

    refusals.check(ids.add(area.id), "areas[{i}].id", "is the id of another area")
    for j, region in area.regions {
      invariant area.regions[..j].all_distinct(it => it)
      invariant every id: Text {
        regions.has(id)
          == (areas[..i].any(it => it.regions.any(name => name == id))
            or area.regions[..j].any(name => name == id))
      }

      refusals.check(regions.add(region), "areas[{i}].regions[{j}]", "is named twice")
    }
  }
}

pub spec fn are_distinct(areas: [Area]) -> Bool {
  every i, area in areas {
    area.regions.all_distinct(it => it) and every j in 0..i {
      areas[j].id != area.id and every region in area.regions { not areas[j].regions.has(region) }
    }
  }
}

pub fn check_known(areas: [Area], totals: Population) {
  claim succeeds == are_known(areas, totals)

  for i, area in areas {
    for j, region in area.regions {
      is_known = totals.find_region(region) is not none
      refusals.check(is_known, "areas[{i}].regions[{j}]", "isn't in the period's population")
    }
  }
}

pub spec fn are_known(areas: [Area], totals: Population) -> Bool {
  every area in areas {
    every id in area.regions { totals.regions.any(region => region.id == id) }
  }
}
