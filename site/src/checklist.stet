// The list of things to try, which is remembered from one visit to the next.
import icons { Icon }
import storage
import ./pipes/edits { Edit }
import ./pipes/fountain { Fountain }
import ./quests { Quest }

live done = storage.slot("quests", List<Quest>())

pub fn tick_off(change: Edit, before: Fountain, after: Fountain) {
  for quest in Quest.all {
    if not @done.value.has(quest) and quest.is_done_by(change, before, after) {
      @done.change(it => it.push(quest))
    }
  }
}

pub view Checklist() {
  <section class="quests">
    <h2>"Can you…"</h2>
    <ul>
      for quest in Quest.all {
        is_done = @done.value.has(quest)
        <li class.done={is_done}>
          <Icon name={if is_done { icons.circle_check } else { icons.circle }}/>
          <span>{quest.label}</span>
          if is_done { <span class="sr-only">"(done)"</span> }
        </li>
      }
    </ul>
  </section>
}
