.budget { position: relative; }
label { display: flex; align-items: center; justify-content: space-between; font-size: inherit; font-weight: 400; }
input { width: 5rem; text-align: end; }
input[aria-invalid="true"] { border-color: var(--destructive); background: var(--destructive-soft); }

/* The message takes no room, so that nothing moves from under the click that leaves the field. */
p { position: absolute; inset: auto auto 0 0; font-size: 0.72rem; line-height: 1.2; color: var(--destructive); }
.misread span { align-self: start; line-height: 1.2; }
