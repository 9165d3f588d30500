// What it means for a sensor to trace back to a reference monitor. This file only defines the rule,
// and trust.stet is proved to follow it.
import ./plan { Plan }

// One comparison: this sensor was checked in this week.
pub data Link { sensor: Size, week: Size }

// The first link is a check at a monitor. In each later one, a sensor is checked beside the sensor
// of the link before.
pub data Chain { links: List<Link> } where links.size > 0

// The sensor that the chain vouches for.
pub fn Chain.sensor(self) -> Size { @links[@links.size - 1].sensor }

pub fn Chain.monitor_week(self) -> Size { @links[0].week }

// A chain is as old as its check at the monitor. Passing a calibration on doesn't make it newer.
pub fn Chain.age(self, week: Size) -> Int { week - @monitor_week() }

// The plan really has these comparisons, one after another, and no later than `week`.
pub spec fn has_happened(plan: Plan, links: [Link], week: Int) -> Bool {
  links.size > 0
    and plan.is_checked(links[0].sensor, links[0].week)
    and every i in 0..links.size {
      links[i].week <= week and links[i].sensor < plan.sensors.size
    }
    and every i in 1..links.size {
      links[i - 1].week < links[i].week
        and plan.are_compared(links[i - 1].sensor, links[i].sensor, links[i].week)
    }
}

pub spec fn has_no_circle(links: [Link]) -> Bool {
  every later in 0..links.size {
    every earlier in 0..later { links[earlier].sensor != links[later].sensor }
  }
}

// These links trace the sensor back to a monitor, within the allowed age and number of links.
pub spec fn vouches_for(plan: Plan, links: [Link], sensor: Int, week: Int) -> Bool {
  has_happened(plan, links, week)
    and links[links.size - 1].sensor == sensor
    and week - links[0].week <= plan.settings.max_age
    and links.size <= plan.settings.max_links
}

pub spec fn is_trusted(plan: Plan, sensor: Int, week: Int) -> Bool {
  any links: [Link] { vouches_for(plan, links, sensor, week) }
}

// These links trace the sensor back to a monitor, however old and however many they are.
pub spec fn leads_to(plan: Plan, links: [Link], sensor: Int, week: Int) -> Bool {
  has_happened(plan, links, week) and links[links.size - 1].sensor == sensor
}

pub spec fn is_recent(plan: Plan, links: [Link], sensor: Int, week: Int) -> Bool {
  leads_to(plan, links, sensor, week) and week - links[0].week <= plan.settings.max_age
}

pub spec fn has_no_recent_chain(plan: Plan, sensor: Int, week: Int) -> Bool {
  every links: [Link] { not is_recent(plan, links, sensor, week) }
}

// A newer chain is better, and of two that are as old as each other, the shorter is.
pub spec fn is_as_good(links: [Link], other: [Link]) -> Bool {
  links[0].week > other[0].week or (links[0].week == other[0].week and links.size <= other.size)
}
