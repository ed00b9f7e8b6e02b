// A page of pedigree labels to print and cut out.
import markup
import ./ancestry { Ancestry }
import ./collection { Collection }
import ./plant { Plant }
import ./pod { Pod }

const style: Html = embed "labels_style.html"

// Each plant that she grows gets a label. So does each pod that hasn't failed, for its stem or for
// its flask of seed.
pub fn render(collection: Collection) -> Html {
  plants = collection.seed_parents.map(id => plant_label(collection.plant(id), collection))
  pods = collection.records.pods
    .filter(pod => pod.status is not :failed)
    .map(pod => pod_label(pod, collection))
  """
    <!doctype html>
    <meta charset="utf-8">
    <title>Pedigree labels</title>
    {style}
    {section("Plants", plants)}
    {section("Pods and seed", pods)}
    """
}

fn section(title: Str, labels: List<Html>) -> Html {
  if labels.is_empty() { "" } else { "<h1>{title}</h1>\n<section>\n{labels}</section>" }
}

fn plant_label(plant: Plant, collection: Collection) -> Html {
  note: Text = if plant.season.is_empty() { "" } else { "Flowers {plant.season}" }
  label(plant.name, collection.parentage(plant), collection.ancestry(plant.id), note)
}

fn pod_label(pod: Pod, collection: Collection) -> Html {
  label(
    "Pod {pod.number}",
    collection.cross_name(pod.cross()),
    collection.cross_ancestry(pod.cross()),
    "Pollinated {pod.pollinated}",
  )
}

fn label(title: Str, parentage: Str, ancestry: Ancestry, note: Str) -> Html {
  shares: Text = "{ancestry}"
  "<article><h2>{title}</h2><p>{parentage}</p><p class='ancestry'>{shares}</p><p>{note}</p></article>\n"
}
