#!/usr/bin/env node
// Books six recorders and six microphones for every slot that can be booked, and checks that the
// built server still answers promptly. Open screens repeat their queries every two seconds, and a
// slow mutation holds up everyone else's.
import assert from "node:assert/strict"
import { spawn } from "node:child_process"
import { randomUUID } from "node:crypto"
import { once } from "node:events"
import { mkdtempSync, rmSync } from "node:fs"
import { tmpdir } from "node:os"
import { setTimeout as sleep } from "node:timers/promises"

const limitMs = 1000
const keeper = { email: "keeper@example.com", password: "a-long-password-9" }
const folder = mkdtempSync(`${tmpdir()}/full-diary-`)
const server = spawn(process.env.PROGRAM, {
  env: { ...process.env, DATA: `${folder}/data`, SMTP: "log", ADMIN_EMAIL: keeper.email, ADMIN_PASSWORD: keeper.password },
  timeout: 300_000,
})

let printed = "", cookie = ""
for (const stream of [server.stdout, server.stderr]) stream.on("data", text => { printed += text })

function post(name, body = {}) {
  const headers = { "content-type": "application/json", "idempotency-key": randomUUID(), cookie }
  return fetch(`${process.env.URL}/_calls/${name}`, { method: "POST", headers, body: JSON.stringify(body) })
}

async function call(name, body) {
  const reply = await post(name, body)
  const text = await reply.text()
  assert.equal(reply.status, 200, `${name}: ${text}`)
  cookie = reply.headers.get("set-cookie")?.split(";")[0] ?? cookie
  return JSON.parse(text)
}

async function eventually(attempt) {
  for (let tries = 0; tries < 300; tries++, await sleep(100)) {
    const found = await attempt()
    if (found) return found
  }
  assert.fail(`gave up waiting for the server, which printed:\n${printed}`)
}

// This takes the best of three, so that a busy machine doesn't fail it.
async function checkIsPrompt(name, body, status) {
  let best = Infinity
  for (let tries = 0; tries < 3 && best > limitMs; tries++) {
    const start = performance.now()
    const reply = await post(name, body)
    await reply.text()
    best = Math.min(best, Math.round(performance.now() - start))
    assert.equal(reply.status, status, name)
  }
  console.log(`${name} took ${best} ms`)
  if (best > limitMs) process.exitCode = 1
}

try {
  await eventually(() => fetch(`${process.env.URL}/healthz`).then(reply => reply.ok, () => false))
  await call("account/sign_in", keeper)
  await call("people/invite", { name: "Bo", email: "bo@example.com", role: "reporter" })
  const [, code] = await eventually(() => printed.match(/reset#([^\s\\"]+)/))
  await call("reset/set_password", { code, password: "another-long-one-8" })
  for (const kind of ["recorder", "microphone"]) {
    for (let n = 0; n < 6; n++) await call("stock/add_item", { kind, name: `${kind} ${n}`, description: "", tape: "red" })
  }

  // It starts at the next slot but one, in case the clock reaches the next while it runs.
  const { now, listings } = await call("catalog/list")
  for (let slot = now + 2; slot < now + 180 * 3; slot++) {
    await Promise.all([0, 1, 2, 3, 4, 5].map(n => call("bookings/book", {
      span: { first: slot, last: slot },
      recorder_id: listings[n].gear.id,
      microphone_id: listings[6 + n].gear.id,
    })))
  }

  const screens = ["today/mine", "cupboard/overview", "catalog/list"]
  for (const name of screens) await checkIsPrompt(name, {}, 200)

  // Each loan then runs on through all of its item's other bookings.
  const ids = (await call("catalog/list")).listings.map(listing => listing.stretches[0].id)
  for (let n = 0; n < 6; n++) {
    await call("stock/add_card", { number: n + 1 })
    await call("pick_up/take_kit", { ids: [ids[n], ids[6 + n]], card: n + 1, loaded: null })
  }
  assert.equal((await call("today/mine")).out[0].span.last, now + 180 * 3 - 1)
  for (const name of screens) await checkIsPrompt(name, {}, 200)

  const id = ids[6]
  const [bo] = await call("handovers/colleagues")
  await checkIsPrompt("handovers/offer", { ids: Array(25_000).fill(id), to_id: bo.id, answer: null }, 200)

  // All the other cards that there can be are then swapped out and carried, apart from three spares.
  for (let number = 7; number <= 999; number++) await call("stock/add_card", { number })
  await checkIsPrompt("spares/sign_out", { numbers: Array.from({ length: 993 }, (_, n) => n + 7) }, 400)
  for (let number = 7, inside = 1; number <= 996; inside = number++) {
    await call("returns/take_card_out", { id: ids[0], answer: { number: inside, is_only_copy: number % 2 === 0, note: "" } })
    await call("card_box/put_in_loan", { recorder_id: listings[0].gear.id, number })
  }
  await call("returns/take_card_out", { id: ids[0], answer: { number: 996, is_only_copy: true, note: "" } })
  await call("spares/sign_out", { numbers: [997, 998, 999] })
  const spare_numbers = Array(25_000).fill(997)
  await checkIsPrompt("handovers/offer", { ids: Array(20_000).fill(ids[0]), to_id: bo.id, answer: null, spare_numbers }, 200)
  assert.equal((await call("cupboard/overview")).carried.length, 994)
  for (const name of [...screens, "spares/usable"]) await checkIsPrompt(name, {}, 200)

  // They're then all lost, and one turns up.
  for (const { position } of (await call("cupboard/overview")).carried) await call("lost_cards/report", { seen: position })
  const lost = (await call("stock/list")).cards.filter(card => card.is_lost)
  assert.equal(lost.length, 994)
  for (const name of [...screens, "stock/list"]) await checkIsPrompt(name, {}, 200)
  await checkIsPrompt("lost_cards/mark_found", { seen: lost.at(-1).position }, 200)
} finally {
  server.kill()
  if (server.exitCode === null) await once(server, "exit")
  rmSync(folder, { recursive: true })
}
