// The people whom a member knows, and those for whom one side has yet to confirm it.
import icons { Icon }
import widgets/dialog
import ../../src/circle { Contact }
import ./layout { Shell }
import ./person_views { PersonLine }

view CircleScreen() at "/circle" in Shell {
  live contacts = await Server.circle.mine()

  <title>"Your circle"</title>
  <header>
    <hgroup>
      <h1>"Your circle"</h1>
      <p>"A request only passes between two people who have each said that they know the other."</p>
    </hgroup>
    <a class="button primary" href="/directory">
      <Icon name={icons.search}/>"Find people you know"
    </a>
  </header>
  if @contacts.is_empty() {
    <p class="empty">"There's nobody here yet. Look for a classmate in the directory."</p>
  }
  <ContactGroup title="Do you know them?" contacts={@contacts} relation={:awaiting_you}/>
  <ContactGroup title="Confirmed" contacts={@contacts} relation={:acquainted}/>
  <ContactGroup title="Not confirmed yet" contacts={@contacts} relation={:awaiting_them}/>
  <ContactGroup title="Not in the network just now" contacts={@contacts} relation={:away}/>
}

// Draws those of `contacts` who have this relation, if any do.
pub view ContactGroup(title: Str, contacts: List<Contact>, relation: circle.Relation) {
  live group = contacts.filter(contact => contact.relation == relation)

  if not @group.is_empty() {
    <section class="{relation.name}">
      <h2>{title} " " <span class="badge">"{@group.size}"</span></h2>
      <ul class="contacts">
        for contact in @group key contact.card.id {
          <li class="card">
            <PersonLine card={contact.card}/>
            <ContactButtons contact={contact}/>
          </li>
        }
      </ul>
    </section>
  }
}

pub view ContactButtons(contact: Contact) {
  live name = contact.card.name

  fn answer(is_known: Bool) { await Server.circle.set_known(contact.card.id, is_known) }

  fn remove() {
    is_sure = await dialog.confirm(
      "Remove {@name} from your circle?",
      detail: "No more requests will pass between you.",
      accept: "Remove",
      is_destructive: true,
    )
    if is_sure { await answer(false) }
  }

  <div class="row contact-buttons">
    match contact.relation {
      :stranger => {
        <button class="small" aria-label="I know {@name}" on.click={await answer(true)}>
          "I know them"
        </button>
      }
      :awaiting_you => {
        <button class="small" aria-label="Confirm {@name}" on.click={await answer(true)}>
          "Confirm"
        </button>
        <button class="small ghost" aria-label="Ignore {@name}" on.click={await answer(false)}>
          "Ignore"
        </button>
      }
      :awaiting_them => {
        <button class="small ghost" aria-label="Take back {@name}" on.click={await answer(false)}>
          "Take back"
        </button>
      }
      :acquainted | :away => {
        <button class="small ghost" aria-label="Remove {@name}" on.click={await remove()}>
          "Remove"
        </button>
      }
    }
  </div>
}
