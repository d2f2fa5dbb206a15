@import "stet/look";

@palette { color: #f2b84b; gray: warm }

.yard { display: grid; grid-template-columns: minmax(0, 1fr) 22rem; height: 100dvh; background: #16241d }
.yard canvas { display: block; width: 100%; height: 100dvh; touch-action: none; cursor: crosshair; outline-offset: -3px }
.yard aside { display: grid; align-content: start; gap: 0.7rem; padding: 1rem 1.25rem; overflow-y: auto }
.yard h1 { font: 700 1.6rem Georgia, serif; color: #ffe2a8 }
.yard h2 { font-size: 1rem }
.yard .stack { --gap: 0.5rem }
.yard .segmented { width: 100% }
.yard .segmented button { flex: 1 }
.yard button.primary { width: 100%; min-height: 2.75rem }
.yard button.held { touch-action: none; -webkit-user-select: none; user-select: none; -webkit-touch-callout: none }

/* What's written over the yard lets a drag through to the canvas. */
.lawn { position: relative }
.lawn > :not(canvas) { position: absolute; left: 50%; width: max-content; max-width: 94%; text-align: center; pointer-events: none }

.swing-news { top: 0.75rem; translate: -50%; display: grid; justify-items: center; gap: 0.35rem }
.swing-news p { margin: 0; padding: 0.3em 0.9em; border-radius: 1em; font-size: clamp(1rem, 2vw, 1.4rem); font-weight: 600; color: white; background: #16241de6 }
.swing-news .hint { color: #16241d; background: white }

.final { top: 50%; translate: -50% -50%; padding: 0.35em 0.8em; border: 3px solid #ffe2a8; border-radius: 1rem; font: 700 clamp(2.6rem, 7vw, 5.5rem) / 1.15 Georgia, serif; color: white; background: #b3302aee }
.final.blue { background: #2259b8ee }
.yard .final > * { margin: 0; font: inherit; color: inherit }

.scores { display: grid; grid-template-columns: 1fr 1fr; gap: 0.5rem }
.score { display: grid; padding: 0.5rem; border-radius: 0.6rem; text-align: center; color: white; background: #b3302a }
.score.blue { background: #2259b8 }
.score strong { font-size: 2.2rem; line-height: 1.1 }
.score small { color: inherit }
.score ul { margin: 0.25rem 0 0; padding: 0.25rem 0 0; border-top: 1px solid #fff5; list-style: none; font-size: 0.8rem; line-height: 1.25 }
.score li { margin: 0 }

.thought, .headings { display: flex; justify-content: space-between; margin: 0; padding: 0.1rem 0.5rem; border-radius: 0.3rem }
.headings { margin-top: 0.4rem; font-size: 0.8rem }
.thought.chosen { color: white; background: #2259b8 }

@media (max-width: 44rem) {
  .yard { grid-template-columns: minmax(0, 1fr); height: auto }
  /* The rest of the first screen is for the panel, as far as Throw and the switch. */
  .yard canvas { height: clamp(40dvh, 100dvh - 30rem, 52dvh) }
  .yard aside { gap: 0.5rem; padding-top: 0.6rem }
  .yard aside > h1, .yard aside > p { margin: 0 }
}
