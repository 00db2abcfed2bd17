import widgets/dialog
import ../new_supplier

pub view SupplierQuestion() {
  asked = new_supplier.question else return
  title = "Is {asked.ingredient} from {asked.supplier} a new product?"

  <dialog.AlertDialog aria-label={title} on.close={new_supplier.cancel()}>
    <h2>{title}</h2>
    <p>
      "A new product's whole label becomes unknown, until you've read it. A correction only changes the supplier's name, and keeps the label."
    </p>
    <footer>
      <button on.click={new_supplier.cancel()}>"Cancel"</button>
      <button on.click={new_supplier.answer(:correction)}>"A correction"</button>
      <button class="primary" on.click={new_supplier.answer(:new_product)}>"A new product"</button>
    </footer>
  </dialog.AlertDialog>
}
