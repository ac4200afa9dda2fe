// What would break if some versions of one service all ran together, however many there are.
import ./contract { Name, Read }
import ./fleet { Release, breaks_among, is_met_by }
import ./reports { BreakReport, report_breaks }
import ./state { State }

// Judges only what the versions read from their own service. They may be listed in any order, and
// more than once.
pub fn breaks(state: State, service: Name, versions: [Name]) -> List<BreakReport> {
  claim every report in result { is_real(report, state, service, versions) }
  claim names_every_field(result, state, service, versions)
  claim result.is_empty() == suit_each_other(state, service, versions)

  report_breaks(breaks_among(service, each_once_in_order(state, service, versions)))
}

fn each_once_in_order(state: State, service: Name, versions: [Name]) -> List<Release> {
  claim every release in result {
    versions.has(release.version)
      and identical(state.contracts.row((service, release.version)), some(release.contract))
  }

  claim every version in versions {
    any release in result { release.version == version }
  }

  var names = versions.sorted()
  names.dedup()
  state.releases(service, names) else panic("a plan's versions are registered")
}

// Whether each of the versions sends all that any of them reads from their service.
pub spec fn suit_each_other(state: State, service: Name, versions: [Name]) -> Bool {
  every version in versions {
    state.contracts.row((service, version)) is some(consumer) and every read in consumer.reads {
      if read.producer == service { state.all_meet(read, versions) }
    }
  }
}

// Whether one of the versions reads the report's field from its own service, and the version that's
// blamed is one of them that fails the read.
pub spec fn is_real(report: BreakReport, state: State, service: Name, versions: [Name]) -> Bool {
  any version in versions {
    state.contracts.row((service, version)) is some(consumer) and any read in consumer.reads {
      read.producer == service and is_about(report, version, read) and any blamed in versions {
        (report.producer_version is none or report.producer_version == blamed)
          and state.contracts.row((service, blamed)) is some(sender)
          and not is_met_by(read, sender)
      }
    }
  }
}

pub spec fn names_every_field(
  reports: [BreakReport],
  state: State,
  service: Name,
  versions: [Name],
) -> Bool {
  every version in versions {
    state.contracts.row((service, version)) is some(consumer) and every read in consumer.reads {
      if read.producer == service and not state.all_meet(read, versions) {
        any report in reports { is_about(report, version, read) }
      }
    }
  }
}

spec fn is_about(report: BreakReport, version: Name, read: Read) -> Bool {
  report.consumer == read.producer
    and report.version == version
    and report.producer == read.producer
    and report.message == read.message
    and report.field == read.field
}
