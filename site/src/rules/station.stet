// The whole station, which moves on a minute at a time. The same seed and the same orders always
// give the same season.
import random { Rng }
import ./batch { Batch }
import ./clock
import ./comparison { Comparison, fits_records }
import ./cover { Risk }
import ./crew { Chore, Crew, Finished, Hand, Job, only_idle_hands_changed }
import ./handling { Exposure, Handling, Tally, is_exposure_counted, is_turning_counted }
import ./logbook { Entry, Event }
import ./lot { Lot, Move }
import ./moisture { Conditions, Estimate }
import ./register { Register, has_same_entries, misses_next_minute, record_goes_forward }
import ./routine
import ./standing { Standing, verdict_goes_forward }
import ./sun
import ./trials { Tag, Trial }
import ./weather { Sky, Weather }
import ./yard { Bed, Plot }

// These are all one module, so the claims below on every method bind the methods in each of them.
part station/orders, station/minute, station/work, station/jobs, station/judging, station/harm
part station/specs

pub const season_ends = clock.at(weather.last_day, 18)

pub type Station {
  pub readonly now: Int,
  pub readonly register: Register,
  pub readonly batches: List<Batch>,
  pub readonly crew: Crew,
  // The beds that have a sheet on, and those that the crew has been told should have one.
  pub readonly covered: List<Bed> = [],
  pub readonly to_cover: List<Bed> = [],
  pub readonly log: List<Entry> = [],
  pub readonly standings: List<Standing>,
  weather: Weather,
  meter_errors: Rng,
}
  // Each lot has its own coffee, so measuring one lot gives no reading for another.
  claim @batches.size == @register.lots.size
  claim every i, batch in @batches { batch.beans.tag == @register.lots[i].tag }
  // No trial has a verdict until both its lots have been spread.
  claim @standings.size == Trial.all.size
  claim every i, record in @register.lots {
    @standings[i / 2].comparison is none or record.spread() is not none
  }
  // No reading is dated in the future, where later rain wouldn't void it.
  claim every lot in @register.lots {
    every reading in lot.readings { reading.minute <= @now }
  }
  // The coffee changes only as it dries.
  claim every method except [dry, pass_minute] {
    every i, was in old @batches { identical(@batches[i].beans, was.beans) }
  }
  // Neither time nor any order takes anything off a lot's record.
  claim every method {
    every i, was in old @register.lots { record_goes_forward(was, @register.lots[i]) }
  }
  // Only the order to clear a lot stores one.
  claim every method except [clear] {
    every i, was in old @register.lots {
      was.stage is :stored(_, _) or @register.lots[i].stage is not :stored(_, _)
    }
  }
  // No order makes time pass, puts a sheet on, moves a lot, writes on a record or restarts a
  // turning clock.
  claim every pub method except [pass_minute] {
    @now == old @now
      and @covered == old @covered
      and every i, was in old @register.lots { has_same_entries(was, @register.lots[i]) }
  }
  // Once a lot is measured dry, nothing more is counted against it, nor tree shade against its
  // partner.
  claim every pub method {
    every i, was in old @register.lots {
      if was.measured_dry_at() is not none {
        partner = was.tag.partner().index()
        identical(@batches[i].trial_tally, (old @batches)[i].trial_tally)
          and identical(
            @batches[partner].trial_tally.under_trees,
            (old @batches)[partner].trial_tally.under_trees,
          )
      }
    }
  }
  // No order adds to what's counted, or takes from it.
  claim every pub method except [pass_minute] {
    every i, was in old @batches { identical(@batches[i].trial_tally, was.trial_tally) }
  }
  // Neither time nor any order mends a spoiled trial, or changes a final verdict.
  claim every method {
    every i, was in old @standings {
      verdict_goes_forward(was.comparison, @standings[i].comparison)
    }
  }
  // Until it's final, a verdict keeps up with the records.
  claim every pub method {
    every i, was in old @standings {
      if (old self).is_judged(i) and not was.is_final() { @is_judged(i) }
    }
  }

pub fn Station.new(seed: Int) -> Station {
  claim every record in result.register.lots { record == Lot { tag: record.tag } }
  claim every i in 0..Trial.all.size { result.is_judged(i) }

  var paces = random.stream(seed, 1)
  register = Register()
  batches = register.lots.map(it => Batch(it.tag, 0.88 + 0.24 * paces.float()))
  Station {
    now: clock.work_starts,
    register,
    batches,
    crew: Crew(),
    standings: Trial.all.map(trial => Standing(trial)),
    weather: Weather(seed),
    meter_errors: random.stream(seed, 2),
  }
}

pub fn Station.sky(self) -> Sky { @weather.sky(@now) }

pub fn Station.cloud(self) -> F64 { @weather.cloud(@now) }

pub fn Station.estimate(self, tag: Tag) -> Estimate { @batches[tag.index()].estimate }

pub fn Station.is_over(self) -> Bool {
  @now >= season_ends or @register.lots.all(record => record.stage is :stored(_, _))
}

fn Station.note(edit self, event: Event) { @log.push(Entry { minute: @now, event }) }
