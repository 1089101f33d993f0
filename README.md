# firing_panel

The interlock rules of a fireworks firing panel, as a Stet package: key, arm, continuity test, fire.
