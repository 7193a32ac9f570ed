// The signs in the matrix's cells, and the key that explains them.
import icons { Icon }
import ../rules/matrix { Cell }

pub view Sign(cell: Cell) {
  <span
    class="sign mark-{cell.mark.name}"
    class.gap={cell.is_gap()}
    class.named={cell.wording != :nothing}
  >
    match cell.mark {
      :in_recipe => <Icon name={icons.chef_hat}/>
      :possible => {
        if cell.causes.any(cause => cause.is_sharing()) {
          <Icon class="by-equipment" name={icons.link_2}/>
        }
        if cell.causes.any(cause => cause.is_dust()) {
          <Icon class="by-dust" name={icons.wind}/>
        }
        if not cell.supplier_warnings.is_empty() { <Icon class="by-supplier" name={icons.truck}/> }
      }
      :untraced => "·"
    }
  </span>
}

pub view Legend() {
  <ul class="legend" aria-label="Key to the matrix">
    <li><span class="sign mark-in_recipe"><Icon name={icons.chef_hat}/></span>"In the recipe"</li>
    <li><span class="sign mark-possible"><Icon name={icons.link_2}/></span>"Shared equipment"</li>
    <li><span class="sign mark-possible"><Icon name={icons.wind}/></span>"Dust zone"</li>
    <li>
      <span class="sign mark-possible"><Icon class="by-supplier" name={icons.truck}/></span>
      "Supplier's warning"
    </li>
    <li><span class="sign gap"></span>"Missing from label"</li>
    <li><span class="sign mark-untraced named">"·"</span>"On label, not traced"</li>
    <li><span class="sign mark-untraced">"·"</span>"No contact traced"</li>
  </ul>
}
