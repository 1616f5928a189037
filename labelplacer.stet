// Positions town and river names on a map, so that no name is printed over another.

pub module

import ./src/audit
import ./src/features as input
import ./src/geometry
import ./src/job { Job }
import ./src/layout as output
import ./src/positions
import ./src/repair { repair }
import ./src/revising { revise }
import ./src/roster { Roster }
import ./src/rules
import ./src/search { Search }

pub type Point = geometry.Point
pub type Rect = geometry.Rect

pub type Feature = input.Feature
pub type Shape = input.Shape
pub type Town = input.Town
pub type River = input.River
pub type Given = input.Given
pub type Placement = input.Placement
pub type InvalidFeature = input.InvalidFeature
pub type Flaw = input.Flaw

pub type Layout = output.Layout
pub type Label = output.Label
pub type Unused = output.Unused
pub type Reason = output.Reason
pub type Position = positions.Position

pub data Options {
  // The same features, options and seed always give the same map, in any order. The list only
  // decides between equally important pins, or kept names, whose positions overlap.
  seed: Int = 0,

  // How many moves the search tries for each name. The time grows in step with it. With 0, names
  // are placed in order of importance, and only step aside for those that would be left off.
  trials_per_name: Size = 800,

  // The edges of the page. Names stay inside it, and one that can't, or whose feature is outside
  // it, is left off.
  frame: Rect? = none,

  // Areas that no name may overlap, such as a legend. A town whose center is strictly inside one is
  // left off.
  reserved: List<Rect> = [],
}

// Without this, another package couldn't print a record that holds a list.
Options is Shown {
  fn text(self) -> LogLine {
    frame: LogLine = if @frame is some(page) { "some({page})" } else { "none" }
    fields: LogLine = "seed: {@seed}, trials_per_name: {@trials_per_name}, frame: {frame}"
    reserved: LogLine = if @reserved.is_empty() { "" } else { ", reserved: {@reserved}" }
    "Options \{ {fields}{reserved} }"
  }
}

// Finds a place for as many names as it can, and reports the rest. It fails only if a number is out
// of range, and never because the map is crowded. It can reach no clock and no randomness but its
// seed.
pub fn place(features: [Feature], options: Options = Options {}) -> Layout fails InvalidFeature
    uses nothing {
  claim succeeds == every feature in features { rules.is_within_limits(feature) }
  claim if fails InvalidFeature { feature, .. } {
    0 <= feature < features.size and not rules.is_within_limits(features[feature])
  }

  claim if succeeds {
    rules.keeps_the_rules(result, Job.new(features, options.frame, options.reserved))
  }

  // Without a frame or an area, no name is lost while only less important, unpinned ones are
  // printed.
  claim if succeeds and options.frame is none and options.reserved.is_empty() {
    every index in result.left_off {
      any label in result.labels {
        features[label.feature].importance >= features[index].importance
          or features[label.feature].given is some(:pinned(_))
      }
    }
  } by {
    rules.nothing_else_crowds_out(result, Job.new(features, options.frame, options.reserved))
  }

  input.validate(features)
  job = Job.new(features, options.frame, options.reserved)
  roster = Roster.new(features, options.frame)
  layout = output.assemble(job, roster, arrange(job, roster, options))

  // The search isn't proved. If it ever slips, the caller still gets a map that keeps the rules.
  if audit.passes(layout, job) { return layout }
  repair(layout, job)
}

// Returns where each of the roster's names goes.
fn arrange(job: Job, roster: Roster, options: Options) -> List<positions.Whereabouts> {
  search = Search { seed: options.seed, trials_per_name: options.trials_per_name }
  if job.is_a_revision() { revise(job, roster, search) } else { search.run(roster) }
}
