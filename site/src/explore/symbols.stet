// The small pictures that stand for links and disruptions.
import icons { Icon }
import ../rules/day { Day, Trouble }
import ../rules/links { Link }

pub table Carrier | label: Str       | drawing: icons.Drawing {
  aircraft        | "Aircraft"       | icons.plane
  crew            | "Crew"           | icons.id_card
  passengers      | "Passengers"     | icons.luggage
  origin          | "Original cause" | icons.zap
}

pub fn carrier(link: Link) -> Carrier {
  match link {
    :aircraft(_) => :aircraft
    :crew(_) => :crew
    :passengers(_, _) => :passengers
    :disruption(_) => :origin
  }
}

pub fn trouble_drawing(kind: Trouble) -> icons.Drawing {
  match kind {
    :fog => icons.cloud_fog
    :storm => icons.cloud_lightning
    :snow => icons.snowflake
    :repair => icons.wrench
    :traffic => icons.tower_control
    :other => icons.triangle_alert
  }
}

pub view LinkSymbol(day: Day, link: Link) {
  drawing = match link {
    :disruption(index) => trouble_drawing(day.disruptions.get(index)?.kind else :other)
    else => carrier(link).drawing
  }

  <span class="symbol" data-carrier={carrier(link).name}><Icon name={drawing}/></span>
}
