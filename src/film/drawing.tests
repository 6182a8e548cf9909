const style_sheet: Str = embed "style.svg"
const gatherings_sheet: Str = embed "gatherings.svg"

fn is_set_in_bold(class: Str) -> Bool {
  (style_sheet.lines() + gatherings_sheet.lines()).any(rule => {
    (selectors, declarations) = rule.cut('{')
    selectors.split(',').any(selector => selector.trim() == ".{class}")
      and (declarations else "").contains("font-weight: bold")
  })
}

test "lettering is measured as bold just if the style sheets set it in bold" {
  style = each(Style.all)
  classes: Str = style.class
  expect (style.weight == :bold) == classes.words().any(class => is_set_in_bold(class))
}
