// A drawing of a chain: a row of people, joined by a line that's solid as far as the request has
// got.
import avatar { Avatar }
import icons { Icon }

pub type Reach = passed | here | ahead

// Someone whose `name` the viewer isn't told is drawn as a blank.
pub data Stop { name: Text? = none, label: Text, caption: Text, reach: Reach }

pub fn named_stop(name: Str, caption: Str, reach: Reach = :passed) -> Stop {
  Stop { name, label: name, caption, reach }
}

pub view ChainView(stops: List<Stop>, is_small: Bool = false) {
  <ol class="chain" class.is-small={is_small} aria-label="Chain">
    for i, stop in stops key i {
      <li class="{stop.reach.name}" aria-current={if stop.reach == :here { "step" }}>
        <span class="knot" aria-hidden="true">
          if stop.name is some(name) {
            <Avatar name={name}/>
          } else {
            <Icon name={icons.user_round}/>
          }
        </span>
        <span class.sr-only={is_small}>
          <strong>{stop.label}</strong> <small>{stop.caption}</small>
        </span>
      </li>
    }
  </ol>
}
