import icons { Icon }
import router

const school_count = 999_999

// Goes to a school that's picked at random. Its address can be sent to a friend.
pub view VisitButton(...button) {
  <button on.click={router.push("/?school={1 + Random.below(school_count)}")} ...>
    <Icon name={icons.bus}/>
    <span>"Another school"</span>
  </button>
}
