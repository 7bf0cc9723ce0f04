import ../desk

pub view Editor() {
  <section class="column">
    <header><h2>"Essay"</h2></header>
    <textarea aria-label="Essay text" value={desk.text} on.input={desk.write(value)}></textarea>
  </section>
}
