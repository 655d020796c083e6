// The rules, in the player's words.
import icons { Icon }
import widgets/dialog

pub view HelpButton() {
  var is_open = false

  <button class="ghost" on.click={@is_open = true}>
    <Icon name={icons.circle_question_mark}/>
    <span>"How to play"</span>
  </button>
  if @is_open {
    <dialog.Dialog class="help" aria-label="How to play" on.close={@is_open = false}>
      <h2 tabindex="-1" autofocus>"How to play"</h2>
      <p>
        "The school is choosing a mascot, and everyone is standing in the corner of their favorite. "
        "You’re the chair. Get the underdog, in pink, a bigger crowd than any other corner."
      </p>
      <Rules/>
      <footer>
        <button class="primary" on.click={@is_open = false}>"Back to the meeting"</button>
      </footer>
    </dialog.Dialog>
  }
}

view Rules() {
  <ul>
    <Rule icon={icons.gavel} title="You make rulings.">
      "Close a corner, reopen one, or change the minimum. Win in the fewest possible for three "
      "stars, or in one more for two. Undo is free. Changes to the minimum in a row count as one "
      "ruling, or as two if they dissolve a corner that the last number alone would have spared."
    </Rule>
    <Rule icon={icons.list_ordered} title="Students go by their lists.">
      "Each stands in the highest-ranked corner that’s open. If none is, they sit on the bleachers."
    </Rule>
    <Rule icon={icons.heart} title="Followers go with a friend.">
      "Whatever their own list says, and even to the bleachers. A clique’s votes include them."
    </Rule>
    <Rule icon={icons.traffic_cone} title="Small corners dissolve.">
      "Those under the minimum go one at a time, smallest first, with a recount after each. In a "
      "tie, the first in the alphabet goes. They stay shut until you reopen them."
    </Rule>
    <Rule icon={icons.merge} title="From puzzle 11 on, corners can merge.">
      "Press Merge on a guest, and then Host on a bigger corner. Whoever chooses the guest now "
      "stands with the host and counts for it, so a guest can’t win. Nobody can be in two pairs, "
      "and the principal’s pick can’t be a guest."
    </Rule>
    <Rule icon={icons.split} title="A pair is one corner until you split it.">
      "It goes by the host’s name, and they close or dissolve together. Split is a ruling that "
      "gives the guest its own corner back, where it has to meet the minimum."
    </Rule>
    <Rule icon={icons.crown} title="The vote ends when the underdog leads.">
      "That’s judged once nothing is left to dissolve, and a tie isn’t enough."
    </Rule>
  </ul>
}

view Rule(icon: icons.Drawing, title: Str, children: view()) {
  <li>
    <Icon name={icon} class="symbol"/>
    <p><b>"{title} "</b> children()</p>
  </li>
}
