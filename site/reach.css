/* Keeps every row in reach. Whatever stays put while rows scroll past it is here, with the room that
   a row needs in order to be clear of it. src/reaching.tests checks the result.

   Unlike a view's own sheet, this one spans three views. It has the page's .toolbar, .lists and
   .dock, JourneyList's .scroller, .with-rows and .rulers, and JourneyRow's .picked, .partner,
   .below-pick and .journey. */

:root {
  /* These two set their elements' heights. */
  --toolbar-height: 3.25rem;
  --rulers-height: 2.85rem;

  /* These were measured, since rows and the dock are as tall as their words. If you make one taller,
     change it here, and change the @container query below too. */
  --usual-row-height: 4.8rem;  /* with one line of notes */
  --tallest-row-height: 7rem;  /* with three lines, while the lists are side by side */
  --phone-dock-height: 12rem;  /* with pins, and up to 1.3rem more on the narrowest phones */
}

/* A small length that's added to those heights, here and below, is only room to spare. */

.rulers { position: sticky; top: 0; z-index: 3; height: var(--rulers-height); }
.leg > .scroller { scroll-padding-block-start: var(--rulers-height); }

/* With the lists side by side, each scrolls by itself. It always has room for the rulers and the
   tallest row, and for two usual rows where the page has to scroll anyway. */
@media (width >= 52rem) {
  .leg > .with-rows {
    container: rows / size;
    min-height: calc(var(--rulers-height) + var(--tallest-row-height) + 0.15rem);
  }

  @media (height < 36rem) {
    .leg > .with-rows { min-height: calc(var(--rulers-height) + 2 * var(--usual-row-height) + 0.05rem); }
  }
}

/* A pick or a partner stays in sight however far its list is scrolled or reordered, but only in a
   list that has room for another row beside it. A list never has both. A query can't read a
   variable, so 17rem stands for --rulers-height + 2 * --tallest-row-height + 0.15rem. */
@container rows (height >= 17rem) {
  li.picked, li.partner { position: sticky; inset-block: var(--rulers-height) 0; z-index: 1; }

  /* The row that has the focus stops clear of a pick. One that sticks at the bottom needs less room,
     since a row's times and price are at its top. Without :focus, or with ~ in place of .below-pick,
     every row was restyled as a slider moved. */
  .journey:focus { scroll-margin-block: 0 calc(var(--usual-row-height) + 0.2rem); }
  .below-pick .journey:focus { scroll-margin-block: calc(var(--tallest-row-height) + 0.25rem) 0; }

  /* A partner may be marked after the list has scrolled, so it goes behind that row. */
  li:not(.picked):focus-within { position: relative; z-index: 2; }
}

/* On a phone the whole page scrolls, under the toolbar and the rulers at the top and the dock at the
   bottom. Whatever has the focus stops clear of all three. */
@media (width < 52rem) {
  main > .toolbar { position: sticky; top: 0; z-index: 5; height: var(--toolbar-height); }
  .rulers { top: var(--toolbar-height); }
  .dock { position: sticky; bottom: 0; z-index: 5; }

  .lists :is(button, select) {
    scroll-margin-block: calc(var(--toolbar-height) + var(--rulers-height) + 0.15rem) var(--phone-dock-height);
  }
}

/* In a short window the rulers scroll away, which leaves room for a row above the dock. */
@media (width < 52rem) and (height < 28rem) {
  .rulers { position: static; }
  .lists :is(button, select) { scroll-margin-block-start: var(--toolbar-height); }
}

/* So does the toolbar where the rows and the dock are at their tallest. */
@media (width < 23rem) and (height < 28rem) {
  main > .toolbar { position: static; }
}
