import site
import ./rules/example { example_sale }
import ./rules/pieces { saw, tally }
import ./views/annotations { DefectLabels, LengthSum, PieceLabels, Ruler }
import ./views/picture { Picture }
import ./words { say }

const config = site.Config { base: "./" }

view Page() {
  example = example_sale()
  tree = example.trunks[0]
  sawn = saw(tree, example.terms)

  <main>
    <h1>{say(:title)}</h1>
    <section class="card" style.--picture-height="10rem">
      <PieceLabels wood={tree.wood} pieces={sawn} terms={example.terms} first_number={1}/>
      <Picture wood={tree.wood} pieces={sawn} role="img" aria-label={say(:picture_of(tree.name))}/>
      <DefectLabels wood={tree.wood}/>
      <Ruler wood={tree.wood}/>
      <LengthSum sums={tally(tree, example.terms)} wood={tree.wood}/>
    </section>
  </main>
}
