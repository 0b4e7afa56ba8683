<!DOCTYPE s:Envelope [<!ENTITY shop "Fish &amp; Chips Ltd">]>
<s:Envelope xmlns:s="http://schemas.xmlsoap.org/soap/envelope/" xmlns:m="urn:orders" xmlns:t="urn:tracing">
  <s:Header><t:id>42</t:id></s:Header>
  <s:Body>
    <m:order m:id="7"><buyer>&shop;</buyer></m:order>
  </s:Body>
</s:Envelope>
