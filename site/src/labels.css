/* All that decides where a label stands is in this file. labels.stet only says where its spring or
   gate is, in the pixels --x and --y, and how many pixels a --unit of the map has.

   A label is pinned to a point that's --east and --south of there by some units, so the pin moves
   with the map. `translate` then sets the label against its pin. A label doesn't shrink as the map
   does, so smaller windows need other translations. Later rules win, so their order matters.

   After a change, run labels.tests, which tries the tightest window of each layout. */
.spring-name, .gate {
  position: absolute;
  left: calc(var(--x) + var(--east, 0) * var(--unit));
  top: calc(var(--y) + var(--south, 0) * var(--unit));
}

/* A name has its own dark ground, since the land below it may be snow. */
.spring-name { padding: 0 0.3em 0.25em; border-radius: 0.4rem; font: italic 1.05rem var(--font-heading); color: #f2ecdd; background: var(--glass); pointer-events: none; white-space: nowrap; }
.spring-name small { display: block; font: 600 0.8rem/1 var(--font-sans); font-variant-numeric: tabular-nums; color: inherit; }

.gate { border: 1px solid #e8b96a99; border-radius: 1rem; color: #ffe3b0; background: var(--glass); }
.gate:hover { border-color: #ffe3b0; }
.gate.open { color: #1a1205; background: #e8b96a; }
.gate.too_low { border: 1px dashed #1a1205; color: #1a1205; background: #c4c0b4; }

/* A name's words start just east of its spring, past the boulders. */
.spring-name { --east: 3.2; translate: -0.3em -50%; }
.spring-name.iron { translate: -60% -125%; }  /* Above, as it's too near the map's east edge. */

/* A button is centered on the land beside its gate, so that it hides no water. */
.gate { translate: -50% -50%; }
.gate.snow { --south: -6.2; }
.gate.iron { --east: 8.5; --south: 2; }
.gate.long { --east: 3; --south: -6; }
.gate.heather { --south: 6.2; }

/* On a smaller map, the Heather gate's button grows eastward, away from Slate's name. */
@media (max-width: 1100px), (max-height: 760px) {
  .gate.heather { translate: -1.2rem -50%; }
}

/* On a phone or a tablet the labels are smaller, but still large beside the river. */
@media (max-width: 1020px), (max-height: 640px) {
  .spring-name { padding: 0 0.25em; border-radius: 0.25rem; font-size: 0.8rem; line-height: 1.1; }
  .spring-name small { display: inline; font-size: 0.7rem; }
  .gate { width: 3rem; height: auto; min-height: 1.5rem; padding: 0; border-radius: 0.75rem; font-size: 0.7rem; line-height: 1; white-space: normal; }
  .gate.too_low { padding: 2px 0 3px; border-radius: 0.5rem; }

  /* These two go west of their springs, to clear the Snow and the Heather gate's buttons. */
  .spring-name.cedar { translate: calc(-100% - 1.4rem) -65%; }
  .spring-name.slate { translate: calc(-100% - 1.6rem) -15%; }

  /* These four are drawn back from the picture's east edge, and so have to clear their streams. */
  .spring-name.snow { translate: -65% -150%; }     /* Above, and east of the Snow gate's button. */
  .spring-name.iron { translate: -88% -150%; }     /* Above, as the Iron gate's button is below. */
  .spring-name.moss { translate: -80% 50%; }       /* Below, as that button is above. */
  .spring-name.heather { translate: -72% -215%; }  /* Above, and clear of the Heather gate's button. */

  /* Each button moves further the way that it's pinned, to keep off its own gate. */
  .gate.snow, .gate.long { translate: -50% -75%; }
  .gate.iron { translate: -20% -50%; }
  .gate.heather { translate: -50% -25%; }
}

/* On the narrowest phones, two names take two lines to fit between a gate's button and the edge. */
@media (max-width: 380px) {
  .spring-name:is(.snow, .heather) small { display: block; }
  .spring-name.snow { translate: -60% -125%; }    /* Still above its spring. */
  .spring-name.heather { translate: -65% 25%; }   /* Below, as two lines above would meet Moss's name. */
}

/* While a fish is followed from close by, each name stands past its spring, where she never goes.
   This comes last, since it has to override every name's own translation in every window. */
.spring-name.close-up { translate: 0 -50%; }
