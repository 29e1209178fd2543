// The question that's asked before a tester withdraws, or a lead withdraws them.
import widgets/dialog

// `dialog.confirm` has no room for a password. It would also drop a lead's question if the tester
// finished, or their row left the table's page. The children are any fields to fill in.
pub view WithdrawDialog(
  question: Str,
  detail: Str,
  accept: Str,
  on.close,
  children: view(),
  ...form,
) {
  <dialog.AlertDialog aria-label={question} on.close={on.close()}>
    <form ...>
      <hgroup><h2>{question}</h2><p>{detail}</p></hgroup>
      children()
      <footer>
        <button type="button" on.click={on.close()}>"Cancel"</button>
        <button class="danger">{accept}</button>
      </footer>
    </form>
  </dialog.AlertDialog>
}
