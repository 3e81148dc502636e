// The road office, where the books are kept.
import widgets/dialog
import ./books { first_funds }
import ./books_table { BooksTable }
import ./notices { dollars }
import ./session
import ./status { Status }

pub view Office(status: Status) {
  <dialog.Dialog class="office" aria-label="Road office" on.close={session.show_office(false)}>
    <header>
      <h2>"Road office"</h2>
      <button on.click={session.show_office(false)}>"Back to the road"</button>
    </header>
    <h3>"The books"</h3>
    <p class="muted">"Year 1 opened with {dollars(first_funds)}. Fares include sightseers."</p>
    <BooksTable books={status.books}/>
  </dialog.Dialog>
}
