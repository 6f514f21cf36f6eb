<!doctype html>
<meta charset="utf-8">
<title>Where lines end, at each width from 120 to 400 px</title>
<iframe id="page" src="/" width="1280" height="800"></iframe>
<iframe id="email"></iframe>
<script type="module">
// Each case has the kind of copy, the copy, and its visible text. In that, _ is a space at which no
// line may end, and / is a place where one has to begin at some width.
const order = "เพียงสั่งเครื่องดื่มครบ"
const cases = [
  ["Text", `${order} 200 บาท รับฟรี 1 แก้ว`, `${order} /200_บาท /รับฟรี /1_แก้ว`],
  [
    "Text",
    "ราคา 1,290 บาท เปิด 10.30 น. ทุกวัน ส่งฟรี 3 วันแรก",
    "ราคา 1,290_บาท /เปิด /10.30_น. /ทุกวัน ส่งฟรี /3_วัน/แรก",
  ],
  ["Text", "กาแฟร้านนี้อร่อยมาก ๆ เลย", "กาแฟร้านนี้อร่อยมาก_ๆ /เลย"],
  ["Text", "แวะมาที่บ้านสวนกาแฟ ๆ ๆ เลย", "แวะมาที่บ้านสวนกาแฟ_ๆ_ๆ /เลย"],
  ["HTML template", `<p>${order} 200\n    บาท</p>`, `${order} /200_บาท`],
  ...[
    "<b>200</b> บาท",
    ...["del", "ins", "strike", "mark"].map(tag => `<${tag}>200</${tag}> บาท`),
    "<b>200 </b>บาท",
    "<b>200</b><small> บาท</small>",
    "<a><b>200</b></a> บาท",
    "<a><b><i>200</i></b><!-- --></a> <u>บาท</u>",
    "<a><b>200 </b></a> <!-- -->\n<i>&#32;บาท</i>",
  ].map(pair => ["HTML template", `<p>${order} ${pair} รับฟรี</p>`, `${order} /200_บาท /รับฟรี`]),
]

// These have styles, which the prepared column doesn't follow. Each has its visible text too.
const styledCases = [
  [`<div style="display:flex">${order} 200 บาท รับฟรี</div>`, `${order} /200_บาท /รับฟรี`],
  [`<div style="display:grid">เพียงมาที่บ้านสวนกาแฟวันนี้</div>`, "เพียงมาที่บ้าน_สวน_กาแฟวันนี้"],
  [`<a style="display:inline-flex">ลด 200 บาท</a>`, "ลด 200_บาท"],
  [`<style>.promo span{display:block}</style><p class="promo">ลด 200 บาท</p>`, "ลด 200_บาท"],
]

// Whatever is added, in each kind of box and under each kind of rule for spans. Where tags make boxes
// of a name's or a pair's parts, it's only the layout that has to stay.
const boxes = [
  ...["flex", "inline-flex", "grid", "inline-grid"].map(it => `display:${it};gap:9px`),
  "DISPLAY : grid; grid-template-columns:auto auto",
]
const spanRules = ["block", "block!important", "inline-block;margin:9px", "none", "flex"]
const bare = [
  [`${order} 200 บาท รับฟรี`, `${order} /200_บาท /รับฟรี`],
  [`${order} 200 <!-- -->\n บาท ลด200บาท มาก ๆ`, `${order} 200_บาท ลด200_บาท มาก_ๆ`],
  [`${order}ที่บ้านสวนกาแฟวันนี้`, `${order}ที่/บ้าน_สวน_กาแฟ/วันนี้`],
]
const tagged = [
  ...["<b>200</b> บาท", "<b>200</b> <i>บาท</i>", "<b>200</b><i>บาท</i>", "<u><b>200</b></u> บาท"]
    .map(pair => [`${order} ${pair} รับฟรี`, `${order} 200_บาท รับฟรี`]),
  [`${order}<br><b>ที่</b><b>บ้าน</b><!-- --><i>สวนกาแฟ</i>`, `${order}ที่บ้าน_สวน_กาแฟ`],
]
for (const [copy, expected] of [...bare, ...tagged]) {
  const isBare = bare.some(other => other[0] === copy)
  for (const box of boxes) {
    styledCases.push([`<div style="${box}">${copy}</div>`, isBare ? expected : ""])
  }
  for (const rule of spanRules) {
    styledCases.push([`<style>p span{display:${rule}}</style><p>${copy}</p>`, expected])
  }
}
for (const box of boxes) {
  styledCases.push([`<p>ลด <a style="${box}"><s>300</s><b>200</b></a> บาท</p>`, ""])
}

const isBlank = letter => /[\s\u200B\u2060]/.test(letter)
const pause = () => new Promise(resolve => setTimeout(resolve, 20))

// A range for each letter that isn't blank.
function lettersOf(element) {
  const ranges = []
  const walker = element.ownerDocument.createTreeWalker(element, NodeFilter.SHOW_TEXT)
  while (walker.nextNode()) {
    const node = walker.currentNode
    if (node.parentNode.localName === "style") continue
    for (let at = 0; at < node.length; at++) {
      if (isBlank(node.data[at])) continue
      const range = new Range()
      range.setStart(node, at)
      range.setEnd(node, at + 1)
      ranges.push(range)
    }
  }

  return ranges
}

const boxOf = range => [...range.getClientRects()].at(-1)

// The letters that begin a line at some width.
function lineStarts(element, setWidth) {
  const ranges = lettersOf(element)
  const starts = new Set()
  for (let width = 120; width <= 400; width++) {
    setWidth(`${width}px`)
    const tops = ranges.map(range => boxOf(range)?.top)
    tops.forEach((top, at) => { if (top > tops[at - 1] + 10) starts.add(at) })
  }

  return starts
}

// With room enough that nothing wraps, each letter has to be where it is in the template as typed.
function layoutFaults(body, typed, copied) {
  body.style.width = "900px"
  const [before, after] = [typed, copied].map(html => {
    body.innerHTML = html
    return lettersOf(body).map(boxOf)
  })

  const moved = before.findIndex((box, at) => {
    return !after[at] || Math.hypot(box.left - after[at].left, box.top - after[at].top) > 1
  })

  return moved < 0 ? [] : [`letter ${moved} has moved`]
}

function faultsIn(starts, expected) {
  const faults = []
  let at = 0
  for (const letter of expected) {
    if (letter === "_" && starts.has(at)) faults.push(`a line begins with letter ${at}`)
    if (letter === "/" && !starts.has(at)) faults.push(`no line begins with letter ${at}`)
    if (!"_/ ".includes(letter)) at += 1
  }

  return faults
}

async function run() {
  const [page, email] = ["page", "email"].map(id => document.getElementById(id).contentWindow)
  const find = selector => page.document.querySelector(selector)
  while (!find("#prepared")) await pause()

  let copied
  page.navigator.clipboard.writeText = async text => { copied = text }
  async function click(label) {
    const controls = [...page.document.querySelectorAll("button, label")]
    controls.find(control => control.textContent.trim() === label).click()
    await pause()
  }

  const font = page.getComputedStyle(find("#prepared")).font
  const faces = [...page.document.styleSheets].flatMap(sheet => [...sheet.cssRules])
    .filter(rule => rule instanceof page.CSSFontFaceRule)
  email.document.head.innerHTML = `<style>${faces.map(face => face.cssText).join("")}</style>`
  await Promise.all([page, email].map(frame => frame.document.fonts.load(font, "ก")))

  async function prepare(kind, copy) {
    await click(kind)
    find("#copy").value = copy
    find("#copy").dispatchEvent(new page.InputEvent("input", { bubbles: true }))
    await pause()
    copied = undefined
    await click("Copy result")
    while (copied === undefined) await pause()
  }

  const body = email.document.body
  body.style.font = font
  const setBodyWidth = width => { body.style.width = width }
  const faults = []
  for (const lock of ["off", "on"]) {
    await click("Lock every word")
    for (const [copy, expected] of styledCases) {
      await prepare("HTML template", copy)
      const moved = layoutFaults(body, copy, copied)
      for (const fault of [...moved, ...faultsIn(lineStarts(body, setBodyWidth), expected)]) {
        faults.push(`${copy}: with the lock ${lock}, ${fault}`)
      }
    }

    for (const [kind, copy, expected] of cases) {
      await prepare(kind, copy)
      body.innerHTML = copied
      const stage = find(".stage").style
      const found = {
        "the prepared column": lineStarts(find("#prepared"), it => stage.setProperty("--width", it)),
        "the copied HTML": lineStarts(body, setBodyWidth),
      }

      for (const [where, starts] of Object.entries(found)) {
        for (const fault of faultsIn(starts, expected)) {
          faults.push(`${copy}: in ${where}, with the lock ${lock}, ${fault}`)
        }
      }
    }
  }

  return faults.join("\n")
}

fetch("/", { method: "POST", body: await run().catch(error => `${error.stack}`) })
</script>
