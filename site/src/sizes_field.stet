// The sizes that a shirt comes in, as chips.
import editing { Draft }
import text_search
import widgets/combobox { Option }
import widgets/toasts
import ../../share/sizes { SizeName, Sizes }

pub const usual_sizes: Sizes = ["S", "M", "L", "XL", "2XL"]

const known_sizes: List<Text> = [
  "Youth XS", "Youth S", "Youth M", "Youth L", "Youth XL", "XS", "S", "M", "L", "XL", "2XL", "3XL",
  "4XL",
]

fn option(name: Str) -> Option { Option { value: name, label: name } }

pub view SizesField(edit offered: Draft<Sizes>) {
  var search = ""

  // The sizes that we know go from small to large, and any others follow as they were typed.
  fn choose(chosen: [Option]) {
    @offered.clear()
    for choice in chosen.sorted_by(it => known_sizes.find(it.value) else known_sizes.size) {
      if SizeName.of(choice.value) is some(name) {
        @offered.add().set(name)
      } else {
        toasts.show(
          "“{choice.value}” is too long. Name a size in up to 16 characters.",
          kind: :error,
        )
      }
    }
  }

  <div class="sizes-field" tabindex="-1" form-part={edit @offered}>
    <label for="sizes">"Sizes"</label>
    <combobox.MultiSelect
      id="sizes"
      placeholder="Add a size"
      allows_custom={true}
      chosen={@offered.map(size => option(size.text()))}
      options={
        known_sizes
          .filter(name => text_search.fold(name).starts_with(text_search.fold(@search)))
          .map(name => option(name))
      }
      on.search={@search = value}
      on.change={choose(value)}
    />
  </div>
}
