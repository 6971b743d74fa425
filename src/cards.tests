import ./fixtures { small_layout }
import ./policy { Policy }

fn page_for(report: Str) -> Text {
  layout = small_layout()
  render(Inventory.extract(layout.classify(report), layout, Policy())).text()
}

test "a card has the animal's room, name, details and notes, and no markup from the report" {
  expect page_for("ROOM: A&B\nA100  REX   AVAILABLE\n      is <b>big\nCOUNT: 1").contains("""
    <article>
      <header><b>Available</b><span>A&amp;B</span></header>
      <h2>REX</h2>
      <dl><div><dt>ID</dt><dd>A100</dd></div></dl>
      <p>is &lt;b&gt;big</p>
    </article>
    """)
}

expect page_for("ROOM: A\nA100        AVAILABLE\nCOUNT: 1").contains("<h2>A100</h2>")
expect page_for("ROOM: A\nA100  REX   AVAILABLE\nCOUNT: 2").contains("this room's count is flagged")
expect page_for("ROOM: A\nA100  REX   ADOPTED\nCOUNT: 1").contains("No animals are available.")
