import ./desk
import ./views/tree { Tree }

view Page() {
  <div class="page">
    <header class="masthead">
      <hgroup>
        <h1>"Who Gets Paid First"</h1>
        <p>
          "Money rises through a group, and every company pays its own creditors before its owner sees a cent."
        </p>
      </hgroup>
    </header>
    <main class="desk">
      <Tree/>
      <label>
        "Sale discount"
        <input
          type="range"
          min="0"
          max="100"
          value={desk.discount}
          on.input={desk.set_discount(value)}
        />
      </label>
    </main>
  </div>
}
