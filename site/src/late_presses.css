/* These follow the screen, so that no row moves as one appears, and stay in view as it scrolls. */
.late-presses { position: sticky; bottom: .5rem; z-index: 5; max-height: 40dvh; overflow-y: auto; --gap: .4rem }
.late-press { display: flex; align-items: center; gap: .75rem }
.late-press > p { flex: 1; max-width: none }

/* A phone has the main links along its foot. */
@media (max-width: 56rem) { .late-presses { bottom: calc(4rem + env(safe-area-inset-bottom)) } }
