.help { width: min(36rem, 100vw - 1.5rem) }
h2 { outline: none }
h3 { margin: 0.9rem 0 0.3rem }
p { margin: 0 0 0.4rem }
ul, ol { margin: 0.4rem 0 0; padding-left: 1.2rem }
ol { margin-bottom: 0.4rem }
li + li { margin-top: 0.25rem }
