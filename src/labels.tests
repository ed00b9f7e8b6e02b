import ./fixtures { sample, wild }
import ./records { Records }

test "a label has the parents and the exact ancestry" {
  expect render(sample())
    .text()
    .contains(
      each(
        "<h2>Pda. Tan Chay Yan</h2><p>V. dearei × Pda. Josephine van Brero</p><p class='ancestry'>"
          + "1/2 Vanda dearei, 1/4 Papilionanthe teres, 1/4 Vanda insignis</p>",
        "<h2>Pod 4</h2><p>Ple. hookeriana × Mandai Pink</p><p class='ancestry'>"
          + "5/8 Papilionanthe hookeriana, 1/8 Papilionanthe teres, 1/4 unknown parentage</p>",
      )
    )
}

test "there's no label for a plant that she doesn't grow, or for a pod that failed" {
  page = copy render(sample()).text()
  expect page.count("<article>") == 7 + 3
  expect not page.contains("<h2>V. insignis") and not page.contains("<h2>Pod 1")
}

test "a name isn't taken for markup" {
  plant = Plant { ..wild(1, "<b>"), name: "<b> & Co" }
  expect not render(Collection.of(Records { plants: [plant] })).text().contains("<b>")
}
