<style>
:root { color-scheme: light dark; }
body { max-width: 34em; margin: 0 auto; padding: 2em 1.25em 4em; font: 1.15rem/1.6 Georgia, serif; overflow-wrap: break-word; }
h1, h2, .subtitle, .centered, .end { text-align: center; }
h1, h2 { font-weight: normal; line-height: 1.25; }
h1 { margin: 2em 0 1em; font-size: 1.7em; }
h2 { margin: 2em 0 1em; font-size: 1.2em; }
p { margin: 0; }
.subtitle { margin: -0.5em 0 1.5em; font-size: 1.2em; }
.prose + .prose { text-indent: 1.5em; }
.centered, .flush_right, .inset { margin: 1em 2em; }
.centered + .centered, .flush_right + .flush_right { margin-top: -1em; }
.flush_right { text-align: end; }
hr { margin: 1.5em 0; border: 0; color: inherit; text-align: center; }
hr::after { content: "* * *"; letter-spacing: 0.3em; }
ol { padding: 0; list-style: none; text-align: center; line-height: 2.2; }
.end { margin-top: 3em; font-variant: small-caps; }
nav { display: flex; justify-content: center; gap: 2em; margin-top: 3em; font-size: 0.9em; }
</style>
