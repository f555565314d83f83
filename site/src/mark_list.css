.marks {
  flex: 1;
  overflow-y: auto;
  outline: none;
}

dl {
  display: block;
  margin: 0.25rem;
}

dt {
  color: var(--amber);
  font-family: var(--font-heading);
  font-size: 1.1rem;
  font-weight: 600;
}

dd {
  margin: 0 0 0.9rem;
  color: #cfc8dd;
}

ol {
  margin: 0;
  padding: 0;
  list-style: none;
}

li {
  display: flex;
  flex-wrap: wrap;
  align-items: center;
  gap: 0.4rem;
  margin: 0;
  padding: 0.2rem 0.3rem;
  border-radius: 0.6rem;
}

li.chosen {
  background: rgb(255 255 255 / 0.07);
}

.nudges {
  display: flex;
  gap: 0.3rem;
  width: 100%;
  padding-bottom: 0.15rem;
}

.nudges button {
  background: #2e2a52;
  flex: 1;
}

/* It has a line to itself, so no button moves from under the pointer when a waist becomes a limb. */
.split {
  width: 100%;
  margin: -0.25rem 0 0.15rem;
  background: #2e2a52;
}

.tag {
  display: grid;
  place-items: center;
  width: 1.7rem;
  height: 1.7rem;
  border-radius: 50%;
  background: #d92b2b;
  color: white;
  font-size: 0.8rem;
  font-weight: 700;
}

.tag.cold {
  background: var(--frost);
  color: #12304a;
}

.name {
  flex: 1;
  line-height: 1.15;
}

.name small {
  display: block;
  font-size: 0.72rem;
}

.segmented {
  background: rgb(0 0 0 / 0.25);
}

.segmented button {
  padding-inline: 0.5rem;
}

.segmented button[aria-pressed="true"] {
  background: #45406f;
}

p {
  margin: 0.4rem 0.3rem;
  font-size: 0.8rem;
}
