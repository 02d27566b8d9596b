// The form beside the plan, which shows the block, one plot or one wall.
import widgets/tabs
import ../cursor { Topic }
import ../notebook
import ../rules/house { House }
import ../rules/survey { Plot }
import ../wording
import ./check_note { CheckNote }
import ./details { Details }
import ./fault_note { FaultNotes }
import ./heading { Heading }
import ./overview { Overview }
import ./roof_form { RoofForm }
import ./wall_form { WallForm }
import ./wall_list { WallList }

pub view FormPanel() {
  <aside class="panel" aria-label="Survey form">
    if cursor.plot is some(plot) {
      if cursor.wall is some(wall) and wall.stretch_of(plot.id) is some(stretch) {
        <WallForm key={(plot.id, stretch.span)} wall={wall} stretch={stretch}/>
      } else {
        <PlotForm key={plot.id} plot={plot}/>
      }
    } else {
      <Overview/>
    }
  </aside>
}

view PlotForm(plot: Plot) {
  <Heading
    title={plot.name}
    subtitle="{wording.kind_of(plot)}, {plot.outline.width} by {plot.outline.depth} m"
    parent="Block"
    on.back={cursor.show_block()}
  />
  match plot.use {
    :house(built) => <HouseTabs plot={plot} built={built}/>
    :courtyard(has_drain) => <CourtyardForm plot={plot} has_drain={has_drain}/>
    :street => <Details plot={plot}/>
  }
}

view CourtyardForm(plot: Plot, has_drain: Bool) {
  <label>
    <input
      type="checkbox"
      role="switch"
      checked={has_drain}
      on.change={notebook.change(block => block.set_drain(plot.id, checked))}
    />
    "It has a working drain to the street"
  </label>
  if plot.is_unchecked {
    <CheckNote plot={plot}/>
  } else {
    <FaultNotes faults={notebook.found.faults.filter(fault => fault.place == plot.id)}/>
  }
  <Details plot={plot}/>
}

view HouseTabs(plot: Plot, built: House) {
  <tabs.Tabs
    id="topics"
    aria-label="Parts of the house"
    items={Topic.all}
    selected={cursor.topic}
    on.select={cursor.show_topic(value)}
  >
    view label(topic) { {topic.label} }
  </tabs.Tabs>
  <tabs.Panel id="topics" class="topic">
    match cursor.topic {
      :walls => <WallList plot={plot}/>
      :roof => <RoofForm plot={plot} built={built}/>
      :details => <Details plot={plot}/>
    }
  </tabs.Panel>
}
