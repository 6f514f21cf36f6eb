# The built-in dictionary, written for this page with marketing and service emails in mind.
# Spaces and line breaks part the words, and a line that begins with # is a comment.

# Pronouns, people and polite particles
ฉัน ผม ดิฉัน เรา พวก คุณ ท่าน เขา เธอ มัน ตน ตัว ตัวเอง เอง ใคร คน ผู้ ทุกคน กัน ชาว นัก
ครับ ค่ะ คะ นะ จ้า จ้ะ สิ ล่ะ เถอะ หน่อย เลย ด้วย หรอก ไหม มั้ย หรือ เปล่า จัง
พ่อ แม่ ลูก พี่ น้อง เพื่อน ครอบครัว เด็ก ผู้ใหญ่ ผู้หญิง ผู้ชาย หญิง ชาย สาว หนุ่ม แฟน สามี ภรรยา
ปู่ ย่า ตา ยาย ลุง ป้า หลาน ครู นักเรียน นักศึกษา หมอ แพทย์ นาย นาง นางสาว แขก ประชาชน บุคคล
ลูกค้า สมาชิก พนักงาน เจ้าหน้าที่ เจ้าของ ทีม ทีมงาน ผู้จัดการ ผู้รับ ผู้ส่ง ผู้ใช้ ผู้ขาย ผู้เชี่ยวชาญ

# Grammar
การ ความ ที่ ซึ่ง อัน ของ แห่ง ใน นอก บน ล่าง ใต้ เหนือ กับ แก่ แด่ ต่อ จาก ถึง สู่ ยัง โดย ตาม ณ
เพื่อ สำหรับ เกี่ยวกับ ระหว่าง ภายใน ภายนอก ภายใต้ ภายหลัง ตั้งแต่ จน จนถึง จนกว่า ตลอด ทั่ว รอบ ริม
และ แต่ ถ้า หาก เมื่อ เพราะ เนื่องจาก ดังนั้น จึง ก็ แล้ว ว่า คือ เป็น อยู่ มี ไม่ มิ ใช่ อย่า ห้าม
จะ ได้ ให้ ไว้ เคย กำลัง เพิ่ง ต้อง ควร อาจ คง สามารถ ย่อม น่า ค่อย มัก ช่าง แม้ เว้น ยกเว้น
นี้ นั้น นี่ นั่น โน้น ไหน ใด อะไร ทำไม อย่างไร เท่าไร เท่าไหร่ เมื่อไร ยังไง กี่ อย่าง เช่น ดัง แบบ
ทุก ทั้ง ทั้งหมด ทั้งนี้ ทั้งสิ้น บาง บ้าง หลาย แต่ละ ละ อื่น ต่าง อีก เพียง แค่ เท่า เท่านั้น เฉพาะ
มาก มากมาย น้อย กว่า ที่สุด สุด ยิ่ง เกิน เกือบ ประมาณ ค่อนข้าง พอ พอดี เพียงพอ เหมือน คล้าย เหล่า
ก่อน หลัง พร้อม ขณะ ส่วน นอกจาก รวม ร่วม แทน เสมอ บ่อย ทันที ล่วงหน้า อีกครั้ง ดังกล่าว ได้แก่ ฯลฯ
ท่ามกลาง เนื่อง เกี่ยว ทีเดียว ทีละ อาทิ ถ้วน เบื้องต้น ราว ล้วน แทบ เอาไว้ แหละ เชียว ไร้ ปราศจาก กระทั่ง

# Greetings and letters
สวัสดี ขอบคุณ ขอบพระคุณ ขอโทษ อภัย ยินดี ต้อนรับ กรุณา โปรด เรียน นับถือ เคารพ เชิญ เชิญชวน ชวน
อวยพร สุขสันต์ ฉลอง ไว้วางใจ สนับสนุน อุดหนุน ขอ แสดง แจ้ง ประกาศ หมายเหตุ สงวน ลิขสิทธิ์

# Numbers and measures
ศูนย์ หนึ่ง สอง สาม สี่ ห้า หก เจ็ด แปด เก้า สิบ เอ็ด ยี่สิบ ร้อย พัน หมื่น แสน ล้าน ครึ่ง แรก เดียว คู่
บาท สตางค์ เปอร์เซ็นต์ จำนวน ชิ้น ชุด กล่อง ขวด แก้ว ถ้วย จาน ถุง ซอง ใบ เล่ม คัน เครื่อง แผ่น ก้อน
ครั้ง ราย รายการ ขนาด น้ำหนัก กรัม กิโล กิโลกรัม ลิตร เมตร กิโลเมตร เซนติเมตร นิ้ว ระดับ อันดับ ขั้น

# Time
เวลา วัน คืน เดือน ปี สัปดาห์ อาทิตย์ ชั่วโมง นาที วินาที โมง ทุ่ม เช้า สาย เที่ยง บ่าย เย็น ค่ำ ดึก
วันนี้ พรุ่งนี้ เมื่อวาน ตอน ตอนนี้ ช่วง ระยะ เที่ยงคืน วันที่ วันหยุด วันเกิด ปีใหม่ ปัจจุบัน อนาคต อดีต
จันทร์ อังคาร พุธ พฤหัสบดี ศุกร์ เสาร์ มกราคม กุมภาพันธ์ มีนาคม เมษายน พฤษภาคม มิถุนายน
กรกฎาคม สิงหาคม กันยายน ตุลาคม พฤศจิกายน ธันวาคม ฤดู เทศกาล สงกรานต์ ลอยกระทง ตรุษจีน
คริสต์มาส วาเลนไทน์ ประจำ ล่าสุด สุดท้าย ถัด ชั่วคราว ถาวร กำหนด อายุ หมดอายุ หมดเขต ต่อเนื่อง

# Selling
สินค้า บริการ ผลิตภัณฑ์ ราคา ค่า มูลค่า ส่วนลด ลด แลก แจก แถม ฟรี ซื้อ ขาย สั่ง สั่งซื้อ คำสั่ง จอง เช่า
โปร โปรโมชัน โปรโมชั่น ข้อเสนอ คูปอง โค้ด รหัส ดีล แคมเปญ กิจกรรม รางวัล ของขวัญ โบนัส เซล เซต เซ็ต
สิทธิ สิทธิ์ ประโยชน์ คะแนน แต้ม พอยต์ สะสม ลุ้น โชค โชคดี ชิง โอกาส เงื่อนไข ข้อกำหนด ข้อตกลง
ร้าน ร้านค้า ค้า สาขา ห้าง ตลาด ตะกร้า รถเข็น ช้อป ช็อป ช้อปปิ้ง แบรนด์ ยี่ห้อ รุ่น คอลเลกชัน สต็อก
สูงสุด ขั้นต่ำ จำกัด จำหน่าย คุ้ม คุ้มค่า ประหยัด พรีเมียม คุณภาพ มาตรฐาน ยอดนิยม นิยม ฮิต รีวิว
จัดส่ง ขนส่ง พัสดุ ไปรษณีย์ ที่อยู่ ปลายทาง สถานะ ติดตาม หมายเลข เลข ออเดอร์ แพ็ก แพ็กเกจ
รับประกัน ประกัน ตัวอย่าง ทดลอง เปิดตัว โฆษณา ธุรกิจ บริษัท องค์กร สำนักงาน ลูกเล่น ตัวแทน
คำสั่งซื้อ ทำการ มหกรรม ปลีก ย่อย เหมา ประมูล โกดัง คลัง สำรอง อภินันทนาการ เอ็กซ์คลูซีฟ ไอเทม เทรนด์

# Money
เงิน เงินสด ชำระ จ่าย โอน ผ่อน ฝาก ถอน ออม กู้ ยืม บัตร เครดิต เดบิต บัญชี ธนาคาร ยอด ใบเสร็จ หนี้
ภาษี กำกับ ธรรมเนียม ดอกเบี้ย อัตรา งวด วงเงิน สินเชื่อ ลงทุน ทุน กองทุน กำไร รายได้ งบ สุทธิ ค้าง ธุรกรรม
เศรษฐกิจ รัฐ รัฐบาล มาตรการ หุ้น ทรัพย์ สินทรัพย์ เบี้ย คุ้มครอง กรมธรรม์ เสี่ยง หัก ชดเชย บิล วอลเล็ต

# Accounts and devices
อีเมล อีเมล์ จดหมาย ข้อความ ข่าว ข่าวสาร ข้อมูล รายละเอียด เนื้อหา บทความ หัวข้อ เอกสาร ไฟล์ แนบ
สมัคร ลงทะเบียน ยืนยัน ยกเลิก รหัสผ่าน ระบบ ตั้งค่า ส่วนตัว นโยบาย ปลอดภัย อัตโนมัติ ใช้งาน ตัวตน
เว็บ เว็บไซต์ แอป แอปพลิเคชัน ออนไลน์ อินเทอร์เน็ต ลิงก์ คลิก กด แตะ สแกน ปุ่ม หน้าจอ จอ เมนู แชต แชร์
ดาวน์โหลด อัปเดต อัปเกรด ติดตั้ง เวอร์ชัน ฟีเจอร์ โปรแกรม ดิจิทัล เทคโนโลยี อุปกรณ์ คอมพิวเตอร์
โทร โทรศัพท์ มือถือ เบอร์ กล้อง ทีวี หูฟัง แบตเตอรี่ ชาร์จ สัญญาณ วิดีโอ ไลน์ ไลฟ์ เพจ โพสต์ เกม ช่องทาง
ติดต่อ สอบถาม คำถาม คำตอบ ปัญหา ช่วยเหลือ แนะนำ ปรึกษา ความคิดเห็น ประเมิน สำรวจ ฟอร์ม เพิ่มเติม
โซเชียล เฟซบุ๊ก คอมเมนต์ ไลก์ ออฟไลน์ สมาร์ตโฟน แท็บเล็ต เครือข่าย เน็ต ล็อก พิน คิว สื่อ สื่อสาร นวัตกรรม

# Food and drink
อาหาร เครื่องดื่ม ข้าว น้ำ ชา กาแฟ นม ขนม ขนมปัง เค้ก คุกกี้ ไอศกรีม ช็อกโกแลต ครีม เนย ชีส ไข่ แป้ง
น้ำตาล น้ำผึ้ง น้ำแข็ง เกลือ พริก ซอส ผัก ผลไม้ มะม่วง มะพร้าว มะนาว ส้ม กล้วย ทุเรียน ถั่ว เมล็ด
เนื้อ หมู ไก่ ปลา กุ้ง ปู หอย เป็ด แกง ต้ม ยำ ผัด ทอด ย่าง อบ นึ่ง คั่ว ชง ปรุง ก๋วยเตี๋ยว ส้มตำ พิซซ่า
รส รสชาติ กลิ่น อร่อย หวาน เค็ม เปรี้ยว เผ็ด ขม หอม กรอบ นุ่ม สด เข้ม เข้มข้น กลมกล่อม เหนียว
มื้อ สูตร ครัว เชฟ วัตถุดิบ คาเฟ่ บุฟเฟต์ ลาเต้ กิน ทาน รับประทาน ดื่ม ชิม จิบ หิว อิ่ม เสิร์ฟ
ปั่น ซุป สลัด เส้น กะทิ กระเทียม ไส้ ลูกชิ้น เบเกอรี่ ไวน์ เบียร์ โซดา น้ำมัน ผง แซ่บ ฉ่ำ ละมุน โปรตีน

# Places and travel
ไทย ประเทศ ต่างประเทศ กรุงเทพ กรุงเทพมหานคร เชียงใหม่ เชียงราย ภูเก็ต พัทยา หัวหิน ขอนแก่น กระบี่
ญี่ปุ่น เกาหลี จีน อังกฤษ ยุโรป เอเชีย โลก เมือง จังหวัด อำเภอ ตำบล เขต แขวง ภาค ถนน ซอย ชั้น อาคาร
บ้าน ห้อง สวน โรงแรม รีสอร์ต ที่พัก โรงเรียน โรงพยาบาล มหาวิทยาลัย วัด สถานที่ สถานี พื้นที่ แผนที่
ทะเล หาด เกาะ ภูเขา ดอย ป่า แม่น้ำ ธรรมชาติ อากาศ บรรยากาศ ลม ฝน แดด ฟ้า ดาว ดิน ไฟ แสง วิว
เดินทาง เที่ยว ท่องเที่ยว ทริป ทัวร์ ตั๋ว เที่ยวบิน บิน สนามบิน รถ รถยนต์ รถไฟ ไฟฟ้า เรือ ที่นั่ง โดยสาร
ทาง ด้าน ข้าง หน้า กลาง ซ้าย ขวา ตรง มุม จุด แถว ฝั่ง ใกล้ ไกล ต้น ปลาย ท้าย
ท่า สระ สนาม ลาน ย่าน ทิศ ตะวัน ทิว ทัศน์ คลอง น้ำตก หมอก หิมะ อุทยาน พิพิธภัณฑ์ คอนโด สัมภาระ

# Things and ideas
เสื้อ เสื้อผ้า ผ้า กางเกง กระโปรง รองเท้า กระเป๋า หมวก แว่น นาฬิกา แหวน แฟชั่น สไตล์ ดีไซน์ ไซซ์ ลาย
สี ขาว ดำ แดง เขียว เหลือง ชมพู ม่วง เทา ทอง น้ำเงิน โต๊ะ เก้าอี้ เตียง ตู้ ประตู ไม้ ดอก ดอกไม้ กระดาษ
ผิว มือ เท้า หัว หู ปาก ฟัน ใจ หัวใจ ร่างกาย กาย สุขภาพ ยา โรค วิตามิน สบู่ น้ำหอม เครื่องสำอาง สปา
หนังสือ หนัง ภาพ ภาพยนตร์ รูป เพลง ดนตรี เสียง กีฬา ศิลปะ ภาษา คำ ชื่อ นามสกุล เรื่อง สิ่ง สัตว์ แมว สุนัข หมา
งาน ชีวิต ประสบการณ์ ประวัติ วิธี ขั้นตอน ผล เหตุ เหตุผล กรณี ประเภท ชนิด กลุ่ม หมวด ข้อ ฉบับ ช่อง
แผน โครงการ เป้าหมาย แนว ไอเดีย เคล็ดลับ พลัง แรง สังคม ชุมชน สิ่งแวดล้อม กฎ กฎหมาย สัญญา
หลักสูตร คอร์ส สัมมนา อบรม ประชุม รายงาน ตาราง รูปแบบ ประสิทธิภาพ ฝ่าย หน้าที่ ตำแหน่ง หลัก
เซรั่ม แชมพู ริ้วรอย รอย สิว ฝ้า ฝุ่น สาร เลือด อาการ อารมณ์ จิต สมอง ดวง บุญ พระ วัฒนธรรม ประเพณี พิธี
อาชีพ ทักษะ วิชา ปริญญา ระเบียบ ปริมาณ ลักษณะ สภาพ สถานการณ์ เหตุการณ์ ปัจจัย ผลลัพธ์ พลังงาน วัสดุ โรงงาน
โรง อุตสาหกรรม กิจการ หน่วย คณะ กรรมการ ประธาน ชาติ สากล สาธารณะ วัย เพศ ฐาน พื้น ขอบ ระยะทาง

# Verbs
ไป มา ทำ ใช้ ดู เห็น มอง ชม ฟัง อ่าน เขียน พูด บอก เล่า คุย ถาม ตอบ เรียก คิด รู้ รู้จัก รู้สึก ทราบ เข้าใจ
รับ ส่ง มอบ นำ พา เอา ถือ วาง ใส่ เก็บ หยิบ จับ ยก ย้าย ถ่าย พิมพ์ กรอก ระบุ เลือก คัด คัดสรร จัด จัดการ
เปิด ปิด เข้า ออก ขึ้น ลง กลับ ผ่าน ข้าม แวะ เยี่ยม เดิน วิ่ง นั่ง ยืน นอน ตื่น พัก พักผ่อน เล่น ขับ จอด ตาก
เริ่ม เริ่มต้น จบ สิ้น สิ้นสุด หยุด เลิก หมด เหลือ ขาด หาย เสีย เสร็จ สำเร็จ เกิด กลาย ตก ติด ตั้ง ตัด
รัก ชอบ อยาก ต้องการ หวัง เชื่อ สนใจ ใส่ใจ ตั้งใจ มั่นใจ พอใจ ดีใจ ภูมิใจ ประทับใจ ถูกใจ ห่วง คิดถึง กังวล กลัว
ลืม จำ พลาด รอ รีบ ลอง หา ค้น ค้นหา ค้นพบ พบ เจอ นัด นัดหมาย เตรียม เตือน ช่วย ดูแล รักษา ป้องกัน
เพิ่ม เติม ลบ แก้ แก้ไข เปลี่ยน เปลี่ยนแปลง ปรับ ปรับปรุง พัฒนา สร้าง ผลิต ออกแบบ แต่ง ตกแต่ง ซ่อม ล้าง
ตรวจ ตรวจสอบ สอบ เช็ก ทดสอบ เทียบ เปรียบเทียบ นับ แบ่ง แบ่งปัน แยก ผสม เชื่อม บันทึก สรุป เสนอ
ดำเนิน ดำเนินการ อนุมัติ อนุญาต ยอม ยอมรับ รับรอง รองรับ เข้าร่วม ตอบแทน เลื่อน ขยาย ส่งเสริม บำรุง
สัมผัส เพลิดเพลิน ผ่อนคลาย ยิ้ม ฝัน สอน ฝึก ศึกษา เรียนรู้ ทำงาน ชนะ แข่ง บริจาค คว้า ปล่อย เผย หมาย
ร้อง สงสัย ว่าย กระตุ้น ประกอบ เลือน บริหาร ปฏิบัติ พิจารณา พยายาม ตัดสินใจ อธิบาย วิเคราะห์ ควบคุม สังเกต
ปฏิเสธ ระงับ ขัดข้อง ระวัง หลีกเลี่ยง กระทบ รบกวน ปรากฏ บรรจุ บริโภค อำนวย ประสงค์ ยื่น ทิ้ง ดึง เน้น สวม
ซัก อาบ นวด ทา ห่อ หลับ เต้น ปลูก เลี้ยง เติบโต ก้าว มุ่ง เข้าถึง ครอบคลุม ครอง เสริม ฟื้นฟู ปกป้อง อาศัย

# Qualities
ดี ใหม่ เก่า เดิม ใหญ่ เล็ก โต สูง ต่ำ ยาว สั้น กว้าง แคบ หนา หนัก เบา ลึก กลม เต็ม ว่าง ครบ ครบถ้วน เยอะ
เร็ว รวดเร็ว ไว ช้า ล่าช้า ด่วน นาน ทัน ง่าย ยาก ถูก ถูกต้อง ผิด ผิดพลาด แพง จริง แท้ แน่ แน่นอน ชัด ชัดเจน
พิเศษ สำคัญ จำเป็น ปกติ ธรรมดา ทั่วไป หลากหลาย แตกต่าง เหมาะ เหมาะสม สมบูรณ์ เรียบร้อย ละเอียด
สวย งาม น่ารัก หรู ทันสมัย โดดเด่น เด่น เด็ด ยอดเยี่ยม สะดวก สบาย สะอาด สดชื่น สดใส ใส แข็งแรง อ่อน
สุข สนุก ตื่นเต้น อบอุ่น อุ่น ร้อน หนาว แห้ง เงียบ สงบ เก่ง ลับ จุใจ ห่าง ตรงเวลา ยั่งยืน
ยิ่งใหญ่ กระจ่าง ชุ่มชื้น เนียน อ่อนโยน บริสุทธิ์ ทน ทนทาน มั่นคง เข้มงวด ฉุกเฉิน เร่ง สม่ำเสมอ อิสระ
สว่าง มืด ร้าย แปลก รวย มหาศาล ล้ำ เลิศ สำเร็จรูป
