// What's compared, and how to type it.
import widgets/dialog

// Each is a topic, and then an Estonian and an English passage that agree.
const examples: List<(Text, Text, Text)> = [
  ("Amounts", "1 500,50 eurot", "€1,500.5"),
  ("In words", "200 (kakssada) eurot", "two hundred euros"),
  ("Periods", "kümne tööpäeva", "10 working days"),
  ("Dates", "3. aprillil 2027", "03/04/2027"),
  ("Dates in words", "esimesel märtsil", "the first of March"),
  ("Shares", "1/3 (üks kolmandik)", "one third (1/3)"),
  ("Times", "kell 14.30", "2:30 p.m."),
]

pub view Help(on.close) {
  <dialog.Dialog aria-label="How it works" on.close={on.close()}>
    <div class="stack">
      // If Close had the focus, the help would open at its end in a low window.
      <h2 tabindex="-1" autofocus>"How it works"</h2>
      <p>"Each clause is compared with its own translation. All of these agree:"</p>
      <dl>
        for (topic, estonian, english) in examples key topic {
          <dt>{topic}</dt>
          <dd><span lang="et">{estonian}</span> " = {english}"</dd>
        }
      </dl>
      <p>
        "A comma marks decimals in Estonian and thousands in English, so 1,500 on both sides is a warning. A date in figures has its day first."
      </p>
      <p>
        "Type "
        <kbd>"@"</kbd>
        " to cite a clause, and its number follows it wherever it moves. "
        <kbd>"Shift"</kbd> " "
        <kbd>"Enter"</kbd>
        " starts a new line within a clause."
      </p>
      <p>
        <strong>"Paste a deed…"</strong>
        " in the Deed menu takes a whole deed from a word processor, as a new deed or after any pair of this one. Each line becomes a passage. “1.” makes a heading, “1.1” a clause and “1.1.1” a subclause, and lines with the same number are paired. A citation such as “punktis 1.1” then follows its clause, so untick any that means a statute or another contract. One Undo takes it all back."
      </p>
      <p>
        <strong>"Replace…"</strong>
        " in the Deed menu changes a name or an address throughout the deed, in one language or both. Capitals and accents have to match. A match may be part of a longer word, so read the list, and check the Estonian endings afterward. The declared terms and the references stay as they are. One Undo takes it all back."
      </p>
      <p>
        "The wording isn't compared, and nor is the order of the figures in a clause, unless a hyphen joins them, so the translation still needs reading. The deed never leaves this browser."
      </p>
      <button on.click={on.close()}>"Close"</button>
    </div>
  </dialog.Dialog>
}
