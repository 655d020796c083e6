import icons { Icon }

import ../rules/scores { most_stars }

pub view Stars(earned: Int, ...span) {
  <span role="img" aria-label="{earned} of {most_stars} stars" ...>
    for star in 1..=most_stars {
      <Icon name={icons.star} class="star" class.earned={star <= earned}/>
    }
  </span>
}
