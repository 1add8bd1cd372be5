import editing { Draft }
import ../../share/details { Colourway, Details }
import ./layout { Field }

// The fields for what a pattern says about itself.
pub view DetailsFields(edit details: Draft<Details>) {
  <div class="field-pairs">
    <Field label="Title" value={edit @details.title} required/>
    <label>
      "Swatch colours"
      <select value={edit @details.colourway}>
        for colourway in Colourway.all {
          <option value={colourway.name}>{colourway.label}</option>
        }
      </select>
    </label>
    <div><label>"Description" <textarea value={edit @details.description}></textarea></label></div>
    <div>
      <label>
        "Yarn, needles and tension" <textarea value={edit @details.materials}></textarea>
      </label>
    </div>
  </div>
}
