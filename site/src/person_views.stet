// How a person is shown, wherever they appear.
import avatar { Avatar }
import widgets/relative_time { RelativeTime }
import ../../src/cards { Card, Letter }

pub view PersonLine(card: Card, has_class: Bool = true) {
  <div class="person">
    <Avatar name={card.name}/>
    <div><strong>{card.name}</strong> <small>{describe(card, has_class)}</small></div>
  </div>
}

pub view LetterView(letter: Letter, ...article) {
  <article class="card letter" ...>
    <header>
      <PersonLine card={letter.author}/>
      <small class="muted"><RelativeTime at={letter.sent_at} is_past={true}/></small>
    </header>
    <p class="prose">{letter.text}</p>
  </article>
}

// Gives a line such as "Class of 2015 · Editor · Leeds".
pub fn describe(card: Card, has_class: Bool = true) -> Text {
  var parts: List<Text> = [card.occupation, card.city]
  if has_class { parts.insert(0, "Class of {card.class_year}") }
  parts.filter(part => not part.is_blank()).join(" · ")
}
