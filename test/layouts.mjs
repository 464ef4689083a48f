#!/usr/bin/env node
// Each test of the window's size in the style sheets is one that the head of style.css names, so a
// figure can't be changed in one sheet and forgotten in another.
import assert from "node:assert/strict"
import { readFileSync, readdirSync } from "node:fs"

const read = file => readFileSync(new URL(`../site/${file}`, import.meta.url), "utf8")
const sheets = readdirSync(new URL("../site/src", import.meta.url)).filter(file => file.endsWith(".css"))

const listed = [...read("style.css").matchAll(/^ {3}(\w[\w ,-]*): (\(.*)$/gm)]
  .map(([, name, query]) => `@media ${query} { /* ${name} */`)
const used = ["style.css", ...sheets.map(file => `src/${file}`)]
  .flatMap(file => read(file).split("\n"))
  .filter(line => /@media.*(width|height|aspect-ratio)/.test(line))

assert.ok(listed.length > 0)
assert.deepEqual(new Set(used), new Set(listed))
