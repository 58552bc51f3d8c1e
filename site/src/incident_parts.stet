// How an incident is summed up, on the board and on its own screen.
import icons { Icon }
import locale
import ../../src/incidents { Incident }
import ./times

pub fn title(incident: Incident) -> Text {
  if incident.failures.size > 4 {
    return "{incident.line}: {incident.failures.size} failed checks, from check {incident.number}"
  }

  numbers = locale.list(incident.failures.map(failure => "{failure.number}"))
  noun = if incident.failures.size == 1 { "check" } else { "checks" }
  "{incident.line}: failed {noun} {numbers}"
}

pub view IncidentBadges(incident: Incident) {
  if incident.on_hold > 0 {
    <span class="badge pallet-status" data-status="on_hold">"{incident.on_hold} on hold"</span>
  }
  if incident.to_recall > 0 {
    <span class="badge pallet-status" data-status="to_recall">
      "{incident.to_recall} to recall"
    </span>
  }
  if incident.is_waiting {
    <span class="badge warning">"Open until the line restarts"</span>
  } else if incident.packed is some(period) and period.is_open() {
    <span class="badge warning">"Open until a check passes"</span>
  } else if incident.is_still_coming {
    <span class="badge warning">"More still to be packed"</span>
  } else if incident.on_hold + incident.to_recall == 0 {
    <span class="badge success">"Nothing held now"</span>
  }
}

pub view IncidentList(all: List<Incident>) {
  <ul class="incidents" aria-label="Failures that need attention">
    for incident in all {
      <li>
        <Icon name={icons.triangle_alert}/>
        <div>
          <a href="/failures/{incident.number}">{title(incident)}</a>
          <small class="muted">
            match incident.packed {
              some(period) => "At risk if packed {times.period(period)}"
              none => "Voided, so its holds are waiting to be released"
            }
          </small>
        </div>
        <div class="row end"><IncidentBadges incident={incident}/></div>
      </li>
    }
  </ul>
}
