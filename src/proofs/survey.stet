// Why what's refused among some patches is refused on the whole machine.
part of survey

proof fn refused_in_whole(catalog: Catalog, patches: PatchSet, view: State, step: Step) {
  require is_closed(catalog, patches), concerns(patches, step)
  require not machine.is_allowed_in(catalog, :part(patches), view, step)
  claim is_always_refused(catalog, patches, view, step)

  prove every state: State {
    if is_view(patches, view, state) { not meaning.is_allowed(catalog, state, step) }
  } by {
    if meaning.is_allowed(catalog, state, step) {
      verify.step_in_part(catalog, patches, view, state, step)
    }
  }
}
