// Gathers all that's inside an assembly, with each component's current declaration.
import server/http
import ./access { Designer }
import ./designs { Assembly }
import ./names { ComponentId }
import ./state { State }
import ./totals { Bill, Line, Part }

// The parts so far, and the position of each.
type Builder {
  parts: List<Part> = [],
  components: Map<ComponentId, Size> = Map(),
  assemblies: Map<Text, Size> = Map(),
}

// Returns the component's position, and adds it if this is its first use.
fn Builder.place_component(edit self, state: State, designer: Designer, id: ComponentId) -> Size {
  if @components.get(id) is some(position) { return position }

  entry = state.catalog.find(http.caller_of_staff(designer), id)
    else panic("an assembly's components exist")
  position = @parts.size
  @parts.push(:component(entry))
  @components[id] = position
  position
}

// The assemblies that this one holds have to be added first.
fn Builder.add_assembly(edit self, state: State, designer: Designer, id: Str, assembly: Assembly) {
  var lines = List<Line>()
  for line in assembly.components {
    lines.push(Line { part: @place_component(state, designer, line.id()), quantity: line.quantity })
  }

  for line in assembly.assemblies {
    part = @assemblies.get(line.id) else panic("no assembly holds itself")
    lines.push(Line { part, quantity: line.quantity })
  }

  @assemblies[id] = @parts.size
  @parts.push(:assembly(lines))
}

type Step = open(Text) | close(Text, Assembly)

// `root` has to exist. This keeps a stack of its own, since recursion would limit how deep a design
// can be.
pub fn bill_of(state: State, designer: Designer, root: Str) -> Bill {
  var builder = Builder {}, opened = Set<Text>(), steps: List<Step> = [:open(root)]
  while steps.pop() is some(step) {
    match step {
      :open(id) => if opened.add(id) {
        assembly = state.designs.find(designer, id) else panic("what an assembly holds exists")
        steps.push(:close(id, assembly))
        for line in assembly.assemblies {
          if not opened.has(line.id) { steps.push(:open(line.id)) }
        }
      }
      :close(id, assembly) => builder.add_assembly(state, designer, id, assembly)
    }
  }

  Bill { parts: builder.parts }
}
