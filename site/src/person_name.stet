// Anyone can choose any name, so draw each with this, and never as part of a longer text.
pub view PersonName(name: Str) { <bdi class="person">{name}</bdi> }
