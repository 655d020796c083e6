import icons { Icon }
import router

const school_count = 999_999

// Goes to a school that's picked at random. Its address can be sent to a friend.
pub view VisitButton(allows_merging: Bool, ...button) {
  fn visit() {
    number = 1 + Random.below(school_count)
    router.push(if allows_merging { "/?merger={number}" } else { "/?school={number}" })
  }

  <button on.click={visit()} ...>
    <Icon name={icons.bus}/>
    <span>"Another school"</span>
  </button>
}
