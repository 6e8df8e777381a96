// The screen on which the buyer's table is typed in.
import ../store
import ./bands { Bands }
import ./buyer_rules { DefectGrades, Measuring }
import ./classes { Classes }
import ./cost_fields { CostFields }
import ./price_grid { PriceGrid }

pub view BuyerScreen() {
  <PriceGrid sheet={store.terms.prices}/>
  <CostFields costs={store.terms.costs}/>
  <div class="pairs">
    <Classes sheet={store.terms.prices}/>
    <Bands sheet={store.terms.prices}/>
    <Measuring terms={store.terms}/>
    <DefectGrades grading={store.terms.grading}/>
  </div>
}
