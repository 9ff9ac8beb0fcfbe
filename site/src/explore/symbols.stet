// The small pictures that stand for links and disruptions.
import icons { Icon }
import ../rules/causes { Origin }
import ../rules/day { Day, Trouble }
import ../rules/links { Link }

pub table Carrier | drawing: icons.Drawing {
  aircraft        | icons.plane
  crew            | icons.id_card
  passengers      | icons.luggage
  origin          | icons.zap
}

pub fn carrier(link: Link) -> Carrier {
  match link {
    :aircraft(_) => :aircraft
    :crew(_) | :start(_) => :crew
    :passengers(_, _) => :passengers
    :disruption(_) => :origin
  }
}

pub fn trouble_drawing(kind: Trouble) -> icons.Drawing {
  match kind {
    :fog => icons.cloud_fog
    :storm => icons.cloud_lightning
    :snow => icons.snowflake
    :repair => icons.wrench
    :traffic => icons.tower_control
    :other => icons.triangle_alert
  }
}

pub fn origin_drawing(day: Day, origin: Origin) -> icons.Drawing {
  match origin {
    :disruption(index) => trouble_drawing(day.disruptions[index].kind)
    :tight(_, _) => icons.timer
    :start(_, _) => icons.alarm_clock
  }
}

pub view LinkSymbol(day: Day, link: Link) {
  drawing = match link {
    :disruption(index) => trouble_drawing(day.disruptions[index].kind)
    else => carrier(link).drawing
  }

  <span class="symbol" data-carrier={carrier(link).name}><Icon name={drawing}/></span>
}
