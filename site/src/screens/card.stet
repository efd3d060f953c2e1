// The frame that every card of results has.
import ../rules/banquet { Number }
import ../saved

// `total` goes beside the title, and `links` in the footer. `small_print` ends the card, and
// `below` comes after it.
pub view Card(
  title: Str,
  eyebrow: Str? = none,
  total: view(),
  children: view(),
  links: view(),
  small_print: view(),
  below: view(),
  ...main,
) {
  <main class="results" ...>
    <article class="menu-card">
      <header>
        <div>
          if eyebrow is some(words) { <p class="eyebrow">{words}</p> }
          <h1 tabindex="-1" autofocus>{title}</h1>
        </div>
        total()
      </header>
      children()
      <footer>links()</footer>
      small_print()
    </article>
    below()
  </main>
}

pub view Total(points: Int, before: Str = "", after: Str = "") {
  <p class="total">{before}<b>"{points}"</b>{after}</p>
}

pub view BackToInvitation() {
  <a class="button ivory" href="./">"Back to the invitation"</a>
}

pub view AnotherBanquet(after: Number) {
  <a class="button primary" href="?banquet={saved.ledger.unopened(after)}">"Another banquet"</a>
}
