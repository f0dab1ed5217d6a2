@import "stet/look";

/* The blue of liquid helium's dewars, with a journal's serif for headings. */
@palette { color: #2457b8; gray: cool }

:root {
  --font-heading: "Iowan Old Style", Charter, "Source Serif Pro", Georgia, "Liberation Serif", serif;
  --right: light-dark(#0b7a63, #4fd1b0);
  --wrong: light-dark(#b8431a, #ff9466);
}

.brand { font-family: var(--font-heading); font-size: 1.125rem }
.me, .named { display: inline-flex; align-items: center; gap: 0.5rem; color: inherit; text-decoration: none }
.named .avatar { width: 1.6rem; height: 1.6rem; font-size: 0.65rem }
.field-row { display: grid; grid-template-columns: 1fr 1fr; gap: 1rem }
main > .alert { max-width: none; margin-bottom: 1.25rem }
.columns { align-items: start }

/* The look cuts a list's small print short. Here it has names and titles, which have to be read whole. */
.list small { white-space: normal }
.list li > div, dialog p { overflow-wrap: anywhere }

/* A meeting's screens have a narrow column beside the questions. */
.with-aside { display: grid; gap: 2rem 3rem; grid-template-columns: minmax(0, 1fr); align-items: start }
.with-aside > aside { padding: 3px; margin: -3px } /* so that scrolling it clips no focus ring */
@media (min-width: 56rem) {
  .with-aside { grid-template-columns: 20rem minmax(0, 1fr) }
  .with-aside > aside { position: sticky; top: 4.5rem; max-height: calc(100dvh - 5rem); overflow-y: auto }
}
.sections { display: grid; gap: 2.5rem; grid-template-columns: minmax(0, 1fr) }
.part-title { font-family: var(--font-heading); font-size: 1.4rem; overflow-wrap: anywhere }
button.add { width: 100%; border: 1px dashed var(--input); background: none; color: var(--primary-text) }
button.add:hover { background: var(--muted) }

/* Questions */
.question { display: grid; gap: 0.75rem; grid-template-columns: minmax(0, 1fr); overflow-wrap: anywhere }
.question-top { display: flex; align-items: start; gap: 0.25rem 0.5rem }
.question-top > button { margin-block: -0.25rem }
.question-top > small { max-width: 40%; text-align: end }
.prompt { flex: 1; font-size: 1rem; font-weight: 600; line-height: 1.45; white-space: pre-line; text-wrap: pretty }
.choices { display: grid; gap: 0.4rem; margin: 0; padding: 0; list-style: none }
.choices li, .choice { display: flex; align-items: center; gap: 0.6rem }
.choices .badge, .choice svg { flex: none }
.right { color: var(--right); font-weight: 600 }
.letter {
  display: inline-grid; flex: none; place-items: center; width: 1.6rem; height: 1.6rem;
  border-radius: 50%; background: var(--muted); color: var(--muted-foreground); font-size: 0.75rem; font-weight: 600;
}
.right .letter { background: var(--right); color: var(--card) }
.why { max-width: none; padding-left: 0.75rem; border-left: 2px solid var(--border); color: var(--muted-foreground); white-space: pre-line }

/* Results */
.headline { color: var(--muted-foreground) }
.headline .score { font-family: var(--font-heading); font-size: 2.75rem; line-height: 1 }

/* Signing in */
.welcome {
  display: flex; flex-wrap: wrap; align-items: center; align-content: center; justify-content: center;
  gap: 2.5rem 5rem; min-height: 100dvh; padding: 2rem 1.25rem;
  background: radial-gradient(60rem 40rem at 15% 0, color-mix(in srgb, var(--primary) 14%, transparent), transparent);
}
.welcome > .stack:first-child { max-width: 28rem }
.welcome h1 { font-size: clamp(2.25rem, 5vw, 3.25rem); line-height: 1.05 }
.welcome h1 + p { font-size: 1.2rem }
.welcome ol { display: grid; gap: 0.4rem; color: var(--muted-foreground) }
.welcome-icon { width: 3rem; height: 3rem; color: var(--primary-text) }
.sign-in { width: 100%; max-width: 24rem }
.signed-out { visibility: hidden }
.sign-in-again { width: 26rem; border: 0; background: none; box-shadow: none }
.sign-in-again[open] { display: grid; gap: 1rem }
.sign-in-again > .row { order: -1 }
.sign-in-again::backdrop { background: var(--background) }
